// Writes an illustration as JSON for a page's scripts.
//
// Nearly all of it is the frames' rows and the arrival times. So an outline of the rest is written
// first, which gives every piece its place, and then all the cores write into the one text.

import parallel
import cpu/simd512
import ./frame { State, mark_of }
import ./illustration { Illustration }
import ./jobs { cells_per_job }
import ./shared_json { add_grid }
import ./timeline

// A piece is some of the outline, and then what goes in the gap after that.
type Filling = rows(Size) | arrivals(Size) | nothing
type Piece { outline_ends: Size, filling: Filling }

type Layout {
  outline: Text = "",
  pieces: List<Piece> = [],
  // Where each piece starts in the JSON, and where the last one ends.
  bounds: List<Int> = [0],
}

pub fn to_json(story: Illustration) -> Text {
  layout = layout_of(story)
  var bytes = List<Ascii>.filled(layout.bounds[layout.pieces.size], 0)
  if story.is_small() {
    for k in 0..layout.pieces.size {
      layout.fill(k, story, edit bytes[layout.bounds[k]..layout.bounds[k + 1]])
    }
  } else {
    parallel.parts(edit bytes, layout.bounds, (k, edit piece) => layout.fill(k, story, edit piece))
  }

  // The label isn't ASCII, so the outline goes in last, over the room that was left for it.
  var text = Text.of(bytes)
  for k in 0..layout.pieces.size {
    words = layout.outline_of(k)
    text.replace_range(layout.bounds[k], layout.bounds[k] + words.size, words)
  }

  text
}

fn layout_of(story: Illustration) -> Layout {
  (width, height) = (story.arrivals.width, story.arrivals.height)
  labeled = shared_json.labeled(story.label)
  var layout = Layout {}
  layout.add(labeled)
  add_grid(edit layout.outline, story)
  layout.add(",\"frames\":[")
  for hour, counts in story.timeline.counts {
    if hour > 0 { layout.add(",") }
    layout.add("{labeled},\"hour\":{hour},\"counts\":\{\"unburned\":{counts.unburned},")
    layout.add("\"burning\":{counts.burning},\"burned\":{counts.burned}},\"rows\":[")
    layout.leave_gap(:rows(hour), height * (width + 3) - 1)
    layout.add("]}")
  }

  layout.add("],\"arrivals\":{labeled},\"seconds\":[")
  seconds = story.arrivals.seconds[..]
  sizes = parallel.filled_by(seconds.size.ceil_div(cells_per_job), job => {
    size_of_arrivals(seconds.chunk_up_to(job, cells_per_job))
  })

  for job, size in sizes {
    if job > 0 { layout.add(",") }
    layout.leave_gap(:arrivals(job), size)
  }

  layout.add("]},\"burned_areas\":[")
  for area in story.burned_areas() {
    if area.hour > 0 { layout.add(",") }
    layout.add("{labeled},\"hour\":{area.hour},\"square_meters\":{area.square_meters},")
    layout.add("\"still_burning_square_meters\":{area.still_burning_square_meters}}")
  }

  layout.add("]}")
  layout.leave_gap(:nothing, 0)
  layout
}

fn Layout.add(edit self, words: Str) { @outline.add(words) }

// Ends a piece, with a gap of `size` bytes.
fn Layout.leave_gap(edit self, filling: Filling, size: Size) {
  k = @pieces.size
  @pieces.push(Piece { outline_ends: @outline.size, filling })
  @bounds.push(@bounds[k] + @outline_of(k).size + size)
}

fn Layout.outline_of(self, k: Size) -> Str {
  @outline[(if k == 0 { 0 } else { @pieces[k - 1].outline_ends })..@pieces[k].outline_ends]
}

fn Layout.fill(self, k: Size, story: Illustration, edit piece: [Ascii]) {
  edit gap = piece[@outline_of(k).size..]
  match @pieces[k].filling {
    :rows(hour) => write_rows(story, hour, edit gap)
    :arrivals(job) =>
      write_arrivals(story.arrivals.seconds.chunk_up_to(job, cells_per_job), edit gap)
    :nothing => {}
  }
}

// Writes a frame's rows as strings, with commas between them.
simd fn write_rows(story: Illustration, hour: Size, edit out: [Ascii]) {
  spec height = story.arrivals.height
  require hour <= story.hours, out.size == story.arrivals.height * (story.arrivals.width + 3) - 1
  claim every y in 0..height {
    has_row(out, story.frame(hour).cells, story.arrivals.width, y)
  }

  simd512.enable()
  width = story.arrivals.width
  spec cells = story.lives.map(life => life.state(hour))
  proof timeline.states_are_true(story.timeline, story.arrivals.seconds, story.lives, hour)
  prove story.frame(hour).cells == cells
  for y in 0..story.arrivals.height {
    at = y * (width + 3)
    if y > 0 { out[at - 1] = ',' }
    out[at] = '"'
    story.timeline.write_marks(story.arrivals.seconds, hour, y * width, edit out[at + 1..][..width])
    out[at + 1 + width] = '"'
  }
}

// Whether a row of `cells` is in its place in `out`, in quotes, and after a comma unless it's
// first.
spec fn has_row(out: [Ascii], cells: [State], width: Size, y: Size) -> Bool {
  at = y * (width + 3)
  at + width + 2 <= out.size
    and (y + 1) * width <= cells.size
    and (y == 0 or out[at - 1] == ',')
    and out[at] == '"'
    and (every x in 0..width { out[at + 1 + x] == mark_of(cells[y * width + x]) })
    and out[at + 1 + width] == '"'
}

// The arrival times that are written at a time.
const block_size = 256

// A u32 has up to ten digits, and each is followed by a comma.
const longest_arrival = 11

// Each number under 1,000 as three digits and a comma.
const triples: List<[Ascii; 4]> = List.filled_by(1000, n => {
  [Ascii('0' + u8(n / 100)), Ascii('0' + u8(n / 10 % 10)), Ascii('0' + u8(n % 10)), Ascii(',')]
})

// The ten digits take four triples. Each triple but the last loses its comma to the next one's
// first digit, so an arrival time is written in this many bytes, and ends where they do.
//
//     004,            the billions
//        294,         the millions
//           967,      the thousands
//              295,   the ones
//     004294967295,
const room_size = 4 * 3 + 1

// `position` is from 0 for the billions to 3 for the ones.
inline fn put_triple(edit room: [Ascii], position: Size, n: u32) {
  room[3 * position..3 * position + 4].copy_from(triples[n])
}

const null_and_comma: [Ascii; 5] = ['n', 'u', 'l', 'l', ',']

// For each number of bits, how many digits the least number of that many has, and the least number
// that has more.
const digits_by_bits: List<(Size, Int)> = List.filled_by(33, bits => {
  digits = "{(1 << bits) / 2}".size
  (digits, 10.pow(digits))
})

inline fn digit_count(n: u32) -> Size {
  (digits, next) = digits_by_bits[n.bit_width()]
  digits + Int(n >= next)
}

// The number of bytes that write_arrivals writes.
simd fn size_of_arrivals(seconds: [u32?]) -> Size {
  require seconds.size > 0

  var size = seconds.size - 1
  for second in seconds {
    size += if second is some(n) { digit_count(n) } else { "null".size }
  }

  size
}

// Writes numbers and nulls, with commas between them. Each block of them is written backward, in
// whole triples, so that one number's leading zeros are covered by the one before it.
simd fn write_arrivals(seconds: [u32?], edit out: [Ascii]) {
  // A block's first number has none before it to cover its leading zeros, so it needs a whole room.
  var scratch = [Ascii(0); (block_size - 1) * longest_arrival + room_size], written = 0
  for first in 0..seconds.size by block_size {
    var at = scratch.size
    for i, second in reverse seconds[first..min(first + block_size, seconds.size)] {
      // The processor can't guess an order that goes backward and forward.
      seconds.prefetch(first + i + 2 * block_size)
      edit room = scratch[at - room_size..at]
      if second is some(n) {
        if n >= 1_000_000 {
          put_triple(edit room, 0, n / 1_000_000_000)
          put_triple(edit room, 1, n / 1_000_000 % 1000)
        }

        put_triple(edit room, 2, n / 1000 % 1000)
        put_triple(edit room, 3, n % 1000)
        at -= digit_count(n) + 1
      } else {
        room[room_size - null_and_comma.size..].copy_from(null_and_comma)
        at -= null_and_comma.size
      }
    }

    // The very last comma is left out.
    size = scratch.size - at - Int(first + block_size >= seconds.size)
    out[written..written + size].copy_from(scratch[at..at + size])
    written += size
  }

  if written != out.size {
    panic("the arrival times didn't fill the room that was left for them")
  }
}
