import json
import sim
import tasks

fn written(seconds: [u32?]) -> Text {
  var out = List<Ascii>.filled(size_of_arrivals(seconds), 0)
  write_arrivals(seconds, edit out)
  Text.of(out)
}

fn plainly_written(seconds: [u32?]) -> Text {
  json.encode(copy seconds).trim_chars(ascii_set("[]"))
}

test "a number is written in full on both sides of each power of ten and of two" {
  power = each(10, 2).checked_pow(each(0..=32)) else return
  n = u32.of(power - each(0, 1)) else return
  expect written([n, none, n]) == "{n},null,{n}"
}

test "the longest numbers fill several blocks" {
  seconds = List<u32?>.filled(each(255, 256, 257, 513), u32.max_value())
  expect written(seconds) == plainly_written(seconds)
}

test "any arrival times are written as the standard encoder would" (first: u32?, rest: List<u32?>) {
  var seconds: List<u32?> = [first]
  seconds.extend(rest)
  expect written(seconds) == plainly_written(seconds)
}

test "room of the wrong size stops it, and doesn't give a wrong number" {
  sim.allow_panics(1)
  size = "0,2393".size + each(-1, 1)
  expect tasks.isolated(() => {
    var out = List<Ascii>.filled(size, 0)
    write_arrivals([0, 2393], edit out)
  }) fails tasks.StopReport
}
