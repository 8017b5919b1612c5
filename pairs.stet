// Lists the pairs of items that are worth comparing, each pair once, under the first rule that
// produces it.

pub module

import ./grouping
import ./layout { Layout }
import ./order
import ./rule
import ./walk { Position }

pub type Grouping = grouping.Grouping
pub type GroupSize = rule.GroupSize
pub type Order = order.Order
pub type OversizedGroup = rule.OversizedGroup
pub type Pair = walk.Pair
pub type Rule = rule.Rule
pub type WindowSize = rule.WindowSize

// The pairs that some rules produce. It holds neither the items nor the pairs, and never changes.
pub type Plan { layouts: List<Layout> }

// `Plan.new` would have had to skip these groups.
pub data Oversized { groups: List<OversizedGroup> }

Oversized is Shown {
  fn text(self) -> Text {
    largest = @groups.max_by(group => group.items.size) else return "no group is over max_group"
    "max_group is exceeded by {@groups.size.with_noun("group", "groups")}, and the largest has "
      + "{largest.items.size} items, under rule {largest.rule}"
  }
}

// Makes a plan from rules that were all made from the same list of `item_count` items. It fails if
// any group is too large for its rule, so that no pairs are lost unnoticed.
pub fn Plan.new(item_count: Size, rules: [Rule]) -> Plan fails Oversized {
  (plan, groups) = Plan.skipping_oversized(item_count, rules)
  if not groups.is_empty() { fail Oversized { groups } }
  plan
}

// Makes a plan that leaves out the groups that are too large, and returns them with it. Another
// rule may still pair their items.
pub fn Plan.skipping_oversized(item_count: Size, rules: [Rule]) -> (Plan, List<OversizedGroup>) {
  require rules.all(each => each.is_for(item_count))

  var layouts = List<Layout>(), skipped = List<OversizedGroup>()
  for index, each in rules {
    (laid_out, oversized) = each.lay_out(item_count)
    layouts.push(laid_out)
    for items in take oversized { skipped.push(OversizedGroup { rule: index, items }) }
  }

  (Plan { layouts }, skipped)
}

// Returns a single run of all the pairs, rule by rule.
pub fn Plan.pairs(self) -> Run { Run { layouts: @layouts, at: Position {} } }

// An iterator over pairs.
pub type Run { layouts: [Layout], at: Position }

pub Run is Iterator {
  fn next(edit self) -> Pair? { walk.next_pair(@layouts, edit @at) }
}
