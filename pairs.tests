// These tests make pieces with any bounds, which a caller could only do by forging them.

fn fruit_plan() -> Plan {
  words = ["fig", "pear", "plum", "yam", "lime"]
  Plan.new(words.size, [
    Rule.same_key(Grouping.by(words, word => word.size)),
    Rule.window(Order.by(words, word => word), 2),
  ])
}

fn letters_plan() -> Plan {
  words = ["fig", "pear", "plum", "yam", "lime"]
  Plan.new(words.size, [
    Rule.same_key(Grouping.by_each(words, word => word.char_list())),
    Rule.window(Order.by_each(words, word => word.char_list()), 2),
  ])
}

test "a piece with any bounds yields only the plan's pairs, each once" (
  from: Position,
  to: Position,
) {
  plan = each(fruit_plan(), letters_plan())
  saved = json.encode(Piece { ..plan.pieces(1)[0], from, to })
  found = plan.run(json.decode<Piece>(saved)).list()
  expect Set.of(found).size == found.size and Set.of(plan.pairs().list()).has_all(Set.of(found))
}

// Each position that differs from this one in a single bit.
fn neighbors(at: Position) -> List<Position> {
  List.filled_by(56, place => 1 << place).flat_map(bit => [
    Position { ..at, rule: at.rule ^ bit },
    Position { ..at, row: at.row ^ bit },
    Position { ..at, column: at.column ^ bit },
  ])
}

// No plan that a test can make is large enough to have bounds with high bits.
test "the checksum covers the high bits of a piece's bounds too" {
  saved = fruit_plan().pieces(3)[1].stand_in()
  expect Piece.from_stand_in(saved) is not none
  for from in neighbors(saved.from) {
    expect Piece.from_stand_in(SavedPiece { ..saved, from }) is none
  }

  for to in neighbors(saved.to) {
    expect Piece.from_stand_in(SavedPiece { ..saved, to }) is none
  }
}
