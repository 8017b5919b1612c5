// The laws that take several calls to state. This file is only here for its proofs, and the
// package's users can't import it.
import ./pairs { Pair, Piece, PieceCount, Plan }

// A single run yields each of the plan's pairs once, and nothing else.
pub fn single_run(plan: Plan) -> List<Pair> {
  claim every pair: Pair { result.count_of(pair) == Int(plan.has(pair)) }

  var run = plan.pairs(), found = List<Pair>()
  while run.next() is some(next) {
    invariant every pair: Pair {
      found.count_of(pair) + Int(run.has_left(pair)) == Int(plan.has(pair))
    }

    found.push(next)
  }

  found
}

// Two items come up once at most, whichever way round and under whichever rule, and never as one.
pub proof fn no_pair_is_repeated(plan: Plan, a: Pair, b: Pair) {
  require plan.has(a), plan.has(b)
  claim a.first != a.second
  claim if a.first == b.first and a.second == b.second { a == b }
  claim not (a.first == b.second and a.second == b.first)
}

// The pieces yield what a single run does, in any order and wherever they stop. Each turn resumes
// one piece for one pair, and the result is none if the turns leave a piece unfinished.
pub fn in_turns(plan: Plan, count: PieceCount, turns: [Size]) -> List<Pair>? {
  claim succeeds
  claim if succeeds and result is some(found) {
    every pair: Pair { found.count_of(pair) == Int(plan.has(pair)) }
  }

  var pieces = plan.pieces(count), found = List<Pair>()
  for turn in turns {
    invariant pieces.size == count and every piece in pieces { plan.owns(piece) }
    invariant every pair: Pair {
      found.count_of(pair) + pieces.count(piece => plan.has_in(piece, pair)) == Int(plan.has(pair))
    }

    var run = plan.run(pieces[turn % count])
    if run.next() is some(next) { found.push(next) }
    pieces[turn % count] = run.rest
  }

  for at, piece in pieces {
    invariant every pair: Pair {
      every i in 0..at { not plan.has_in(pieces[i], pair) }
    }

    var run = plan.run(piece)
    if run.next() is not none { return none }
  }

  found
}
