// Lists the pairs of items that are worth comparing, each pair once, under the first rule that
// produces it.

pub module

import ./grouping
import ./layout { Layout }
import ./order
import ./rule
import ./walk { Position }

pub type Grouping = grouping.Grouping
pub type Order = order.Order
pub type Pair = walk.Pair
pub type Rule = rule.Rule
pub type WindowSize = rule.WindowSize

// The pairs that some rules produce. It holds neither the items nor the pairs, and never changes.
pub type Plan { layouts: List<Layout> }

// Makes a plan from rules that were all made from the same list of `item_count` items.
pub fn Plan.new(item_count: Size, rules: [Rule]) -> Plan {
  require rules.all(each => each.is_for(item_count))

  Plan { layouts: rules.map(each => each.lay_out(item_count)) }
}

// Returns a single run of all the pairs, rule by rule.
pub fn Plan.pairs(self) -> Run { Run { layouts: @layouts, at: Position {} } }

// An iterator over pairs.
pub type Run { layouts: [Layout], at: Position }

pub Run is Iterator {
  fn next(edit self) -> Pair? { walk.next_pair(@layouts, edit @at) }
}
