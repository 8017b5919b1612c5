// A slow, plain version of the spec, which looks at every two items. Only `real_rules` calls the
// package.
import pairs { Grouping, Order, OversizedGroup, Pair, Rule, SetApart }

const value_count = 6

// With so few values, generated items often share one.
pub type Value = Int where 0 <= it <= 2
pub type ListedValue = Int where 0 <= it < value_count
pub type Values = List<ListedValue> where it.size <= 4

// Fields 0 to 2 have one value or none, and 3 to 5 are the item's `lists`.
pub type Field = Int where 0 <= it <= 5
pub data Item { fields: [Value?; 3], lists: [Values; 3] = [[], [], []] }
pub type Items = List<Item> where it.size <= 24

pub type Width = Int where 2 <= it <= 6
pub type Limit = Int where 1 <= it <= 5
pub type Fields = List<Field> where it.size <= 3
pub type ModelRule = same_key(Field) | limited(Field, Limit, Fields) | window(Field, Width)
pub type ModelRules = List<ModelRule> where it.size <= 5

pub fn real_rules(items: [Item], rules: [ModelRule]) -> List<Rule> {
  rules.map(rule => match rule {
    :same_key(field) => Rule.same_key(grouping(items, field))
    :limited(field, limit, further) =>
      Rule.same_key_up_to(grouping(items, field), limit, further.map(next => grouping(items, next)))
    :window(field, size) => Rule.window(order(items, field), size)
  })
}

fn grouping(items: [Item], field: Field) -> Grouping {
  if field < 3 { return Grouping.by(items, item => item.fields[field]) }
  Grouping.by_each(items, item => item.lists[field - 3])
}

fn order(items: [Item], field: Field) -> Order {
  if field < 3 { return Order.by(items, item => item.fields[field]) }
  Order.by_each(items, item => item.lists[field - 3])
}

pub fn Item.values(self, field: Field) -> Set<Int> {
  if field >= 3 { return Set.of(@lists[field - 3].map(value => Int(value))) }
  if @fields[field] is some(value) { Set.of([Int(value)]) } else { Set() }
}

pub fn expected_pairs(items: [Item], rules: [ModelRule], old_count: Size = 0) -> List<Pair> {
  produced = rules.map(rule => produced_by(items, rule))
  var found = List<Pair>()
  for first in 0..items.size {
    for second in first + 1..items.size {
      if first < old_count and second < old_count { continue }
      if produced.find_where(each => each.has((first, second))) is some(rule) {
        found.push(Pair { first, second, rule })
      }
    }
  }

  found
}

// Every two items that the rule puts together, both ways round.
fn produced_by(items: [Item], rule: ModelRule) -> Set<(Int, Int)> {
  match rule {
    :same_key(field) =>
      every_two(items, (a, b) => items[a].values(field).has_any(items[b].values(field)))
    :limited(field, limit, further) => {
      groups = groups_of(items, field, limit, further)
      every_two(
        items,
        (a, b) => groups.any(group => group.size <= limit and group.has(a) and group.has(b)),
      )
    }
    :window(field, size) => {
      own = List.filled_by(items.size, item => places_before(items, field, item))
      every_two(items, (a, b) => own[a].any(x => own[b].any(y => (x - y).abs() < size)))
    }
  }
}

fn every_two(items: [Item], passes: fn(Size, Size) -> Bool) -> Set<(Int, Int)> {
  var found = Set<(Int, Int)>()
  for a in 0..items.size {
    for b in 0..items.size {
      if passes(a, b) { found.add((a, b)) }
    }
  }

  found
}

// The skipped groups, by rule and then by their items.
pub fn expected_skipped(items: [Item], rules: [ModelRule]) -> List<OversizedGroup> {
  var skipped = List<OversizedGroup>()
  for index, rule in rules {
    :limited(field, limit, further) = rule else continue
    for group in groups_of(items, field, limit, further).sorted() {
      if group.size > limit {
        skipped.push_unique(OversizedGroup { rule: index, items: group })
      }
    }
  }

  skipped
}

pub fn expected_set_apart(
  items: [Item],
  rules: [ModelRule],
  old_count: Size = 0,
) -> List<SetApart> {
  var entries = List<SetApart>()
  for index, rule in rules {
    :limited(field, limit, further) = rule else continue
    for further_key, next in further {
      groups = groups_of(items, field, limit, further[..further_key])
      apart = List<Size>.filled_by(items.size, item => item).filter(item => groups.any(group => {
        group.has(item)
          and group.size > limit
          and items[item].values(next).is_empty()
          and group.any(
            other => not items[other].values(next).is_empty()
              and not (item < old_count and other < old_count)
          )
      }))

      if not apart.is_empty() {
        entries.push(SetApart { rule: index, further_key, items: apart })
      }
    }
  }

  entries
}

// The groups and parts that are left after these further keys. Some may be empty, or the same.
fn groups_of(items: [Item], field: Field, limit: Int, further: [Field]) -> List<List<Size>> {
  var groups = by_value(items, List<Size>.filled_by(items.size, item => item), field)
  for next in further {
    groups = groups.flat_map(group => {
      if group.size <= limit { return [group] }
      by_value(items, group, next) + [group.filter(item => items[item].values(next).is_empty())]
    })
  }

  groups
}

// For each value that there could be, the items of the group that have it.
fn by_value(items: [Item], group: [Size], field: Field) -> List<List<Size>> {
  List.filled_by(value_count, value => group.filter(item => items[item].values(field).has(value)))
}

// How many places sort before each of this item's.
fn places_before(items: [Item], field: Field, item: Int) -> List<Int> {
  items[item].values(field).map(own => {
    var before = 0
    for index, other in items {
      before += other.values(field).count(value => (value, index) < (own, item))
    }

    before
  })
}
