// Checksums, so that a saved piece isn't run on a plan whose pairs are different, or once it's been
// damaged.
import xxh { Xxh64 }
import ./walk { Position, Walk }

// As bytes, it's a string in JSON, where a 64-bit number might be rounded on its way to a worker.
pub type Fingerprint = [u8; 8]

const chunk_size = 4096

// The number of old items, and each row's item and reach, are all that decide the pairs and their
// positions. Saved pieces hold this value, so if the walk's order ever changes, it has to change
// too. Those from before items could be old had a seed of 0.
pub fn of(walk: Walk) -> Fingerprint {
  var hash = Xxh64.new(seed: u64(walk.old_count)), buffer = List<u8>()
  for layout in walk.layouts {
    buffer.put_le64(u64(layout.line.size))
    for row, item in layout.line {
      buffer.put_le64(u64(item))
      buffer.put_le64(u64(layout.reach(row)))
      if buffer.size >= chunk_size {
        hash.add(buffer)
        buffer.clear()
      }
    }
  }

  hash.add(buffer)
  hash.digest().be_bytes()
}

// Covers all that a piece holds. Saved pieces hold this value too.
pub fn of_piece(plan: Fingerprint, from: Position, to: Position) -> Fingerprint {
  var buffer = copy plan[..]
  for number in [from.rule, from.row, from.column, to.rule, to.row, to.column] {
    buffer.put_le64(u64(number))
  }

  xxh.xxh64(buffer).be_bytes()
}
