// The second at which each of many things is next due, searched a vector at a time.

import masks

const lanes = 16

// The list has a spare vector at its end, so that a search can load a whole one from any item.
pub type Schedule { seconds: List<u32> }

// Everything starts out due at second 0.
pub fn Schedule.new(size: Size) -> Schedule { Schedule { seconds: List.filled(size + lanes, 0) } }

pub inline fn Schedule.set(edit self, item: Size, second: u32) { @seconds[item] = second }

// Replaces `found` with the items in `from..to` that are due at exactly `second`, counted from
// `from`.
pub inline fn Schedule.find_due(self, second: u32, from: Size, to: Size, edit found: List<Size>) {
  found.clear()
  for at in from..to by lanes {
    block = @seconds[at..at + lanes]
    var matches: u64 = masks.bitmask_x16(k => block[k] == second)
    while matches != 0 {
      item = at + masks.first_set_bit(matches)
      if item < to { found.push(item - from) }
      matches = masks.clear_first_set_bit(matches)
    }
  }
}

// The earliest second of the items in `from..to`.
pub inline fn Schedule.earliest(self, from: Size, to: Size) -> u32 {
  require from < to

  var least = [u32.max_value(); lanes]
  for at in from..to by lanes {
    block = @seconds[at..at + lanes]
    left = u32(min(to - at, lanes))
    for k in 0..lanes {
      least[k] = min(least[k], if u32(k) < left { block[k] } else { least[k] })
    }
  }

  var second = u32.max_value()
  for k in 0..lanes { second = min(second, least[k]) }
  second
}
