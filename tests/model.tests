// A slow, plain version of the spec, which looks at every two items. Only `real_rules` calls the
// package.
import pairs { Grouping, Order, OversizedGroup, Pair, Rule, SetApart }

// With so few values, generated items often share one.
pub type Value = Int where 0 <= it <= 2
pub type Field = Int where 0 <= it <= 2
pub type ListedValue = Int where 0 <= it <= 5
pub type Values = List<ListedValue> where it.size <= 4

// Keys 0 to 2 are an item's `fields`, and keys 3 to 5 are its `lists`.
pub type AnyKey = Int where 0 <= it <= 5
pub data Item { fields: [Value?; 3], lists: [Values; 3] = [[], [], []] }
pub type Items = List<Item> where it.size <= 24

pub type Width = Int where 2 <= it <= 6
pub type Limit = Int where 1 <= it <= 5
pub type Fields = List<Field> where it.size <= 3
pub type ModelRule = same_key(Field) | limited(Field, Limit, Fields) | window(AnyKey, Width)
pub type ModelRules = List<ModelRule> where it.size <= 5

pub fn real_rules(items: [Item], rules: [ModelRule]) -> List<Rule> {
  rules.map(rule => match rule {
    :same_key(field) => Rule.same_key(grouping(items, field))
    :limited(field, limit, further) =>
      Rule.same_key_up_to(grouping(items, field), limit, further.map(next => grouping(items, next)))
    :window(field, size) => Rule.window(order(items, field), size)
  })
}

fn grouping(items: [Item], field: Field) -> Grouping {
  Grouping.by(items, item => item.fields[field])
}

fn order(items: [Item], key: AnyKey) -> Order {
  if key < 3 { return Order.by(items, item => item.fields[key]) }
  Order.by_each(items, item => item.lists[key - 3])
}

pub fn Item.values(self, key: AnyKey) -> Set<Int> {
  if key >= 3 { return Set.of(@lists[key - 3].map(value => Int(value))) }
  if @fields[key] is some(value) { Set.of([Int(value)]) } else { Set() }
}

pub fn expected_pairs(items: [Item], rules: [ModelRule]) -> List<Pair> {
  var found = List<Pair>()
  for first in 0..items.size {
    for second in first + 1..items.size {
      if rules.find_where(each => produces(items, each, first, second)) is some(rule) {
        found.push(Pair { first, second, rule })
      }
    }
  }

  found
}

fn produces(items: [Item], rule: ModelRule, a: Int, b: Int) -> Bool {
  match rule {
    :same_key(field) => items[a].fields[field] is some(key) and items[b].fields[field] == key
    :limited(field, limit, further) => {
      group = group_of(items, field, limit, further, a)
      group.size <= limit and group.has(b)
    }
    :window(field, size) =>
      places(items, field, a).any(x => places(items, field, b).any(y => (x - y).abs() < size))
  }
}

// The skipped groups, by rule and then by their first item.
pub fn expected_skipped(items: [Item], rules: [ModelRule]) -> List<OversizedGroup> {
  var skipped = List<OversizedGroup>()
  for index, rule in rules {
    :limited(field, limit, further) = rule else continue
    for item in 0..items.size {
      group = group_of(items, field, limit, further, item)
      if group.size > limit {
        skipped.push_unique(OversizedGroup { rule: index, items: group })
      }
    }
  }

  skipped
}

pub fn expected_set_apart(items: [Item], rules: [ModelRule]) -> List<SetApart> {
  var entries = List<SetApart>()
  for index, rule in rules {
    :limited(field, limit, further) = rule else continue
    for further_key, next in further {
      apart = List<Size>.filled_by(items.size, item => item).filter(item => {
        group = group_of(items, field, limit, further[..further_key], item)
        group.size > limit
          and items[item].fields[next] is none
          and group.any(other => items[other].fields[next] is not none)
      })

      if not apart.is_empty() {
        entries.push(SetApart { rule: index, further_key, items: apart })
      }
    }
  }

  entries
}

// The items that end up in a group with this one, including itself.
fn group_of(items: [Item], field: Field, limit: Int, further: [Field], item: Int) -> List<Size> {
  key = items[item].fields[field] else return []
  everything = List<Size>.filled_by(items.size, other => other)
  var group = everything.filter(other => items[other].fields[field] == key)
  for next in further {
    if group.size > limit {
      group.retain(other => items[other].fields[next] == items[item].fields[next])
    }
  }

  group
}

// How many places sort before each of this item's.
fn places(items: [Item], key: AnyKey, item: Int) -> List<Int> {
  items[item].values(key).map(own => {
    var before = 0
    for index, other in items {
      before += other.values(key).count(value => (value, index) < (own, item))
    }

    before
  })
}

pub fn in_order(found: [Pair]) -> List<Pair> { found.sorted_by(pair => (pair.first, pair.second)) }
