type Second = u32 where it < 20

test "a search agrees with a plain loop" (seconds: [Second; 50], a: u8, b: u8, wanted: Second) {
  var schedule = Schedule(seconds.size)
  for item, second in seconds { schedule.set(item, second) }
  from = Int(a % 50)
  to = from + 1 + Int(b) % (50 - from)

  var found: List<Size> = [7]
  schedule.find_due(wanted, from, to, edit found)
  expect found == List<Size>.filled_by(to - from, i => i).filter(i => seconds[from + i] == wanted)
  expect schedule.earliest(from, to) == seconds[from..to].min()
}
