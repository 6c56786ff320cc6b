# wildfire

A Stet package that spreads fire across made-up terrain, for pages that explain how fires move. Give it fuels, slopes, firebreaks and a wind for each hour, and it returns hourly frames, arrival times and burned areas. **Its results are illustrations, and never forecasts,** and each has a `label` that says so in English and French. Show that label beside whatever you draw.

Add it to a program with `stet add path/to/this/folder local/wildfire`.

```stet
import local/wildfire { Fuel, Ground, Spot, Terrain, Wind, illustrate }

fn main() {
  // 120 meters an hour in calm air, and 20 more for each km/h of wind.
  grass = Fuel { calm_rate: 120, wind_gain: 20, burn_minutes: 60 }

  // 24 by 9 cells of 100 meters, on level ground.
  var land = Terrain(24, 9, 100, _ => Ground { cover: :fuel(grass) })
  land.cut_firebreak(Spot { x: 16, y: 0 }, Spot { x: 8, y: 8 })

  west = Wind { from: :w, kmh: 20 }
  story = illustrate(land, [Spot { x: 2, y: 2 }], [west, west, Wind { from: :n, kmh: 20 }])

  Console.print("{story.frame(3)}")
  Console.print("{story.burned_areas()[3].hectares()} hectares")
  if story.arrivals.at(Spot { x: 8, y: 2 }) is some(time) { Console.print("(8, 2) after {time}") }
}
```
```text
Illustration, not a forecast / Illustration, pas une prévision
Hour 3
.*xxxxxxx**.....#.......
**xxxxxxxx**...#........
*xxxxxxxxx**..#.........
**xxxxxxxx**.#..........
**xxxxxxx***#...........
****xxx****#............
**********#.............
*********#..............
.*******#...............
95 hectares
(8, 2) after 5723s
```
Here `.` is unburned, `*` is burning, `x` is burned and `#` is a firebreak.

For a page that shows why a wind shift matters, run `stet build demo/main.stet -o tmp/demo && tmp/demo > tmp/wind-shift.html`.

## Calls
| Call | What it does |
|-|-|
| `Terrain(width, height, cell_meters, ground_at, doubling_grade: 20)` | Asks your function for each spot's `Ground`: a fuel or `:firebreak`, and an `elevation_cm`. x counts east and y south. |
| `land.cut_firebreak(from, to)` | Clears a straight line that fire can't cross. |
| `illustrate(land, ignitions, winds)` | Lights the ignitions, and burns for an hour under each wind. A wind is named for which of the 16 compass points it comes from. |
| `story.frames()`, `story.frame(hour)` | The cells and their counts, at the start and after each hour. An hour past `story.hours` panics. |
| `story.arrivals` | The second at which each cell ignited, if it did. |
| `story.burned_areas()` | The area that the fire has reached in each frame, including what's still burning. |
| `to_json(story)` | All three, as below. Cells go row by row from the north. |

```text
{"label", "width", "height", "cell_meters", "burnable",
 "frames": [{"label", "hour", "counts": {"unburned", "burning", "burned"}, "rows": ["x*.", "###"]}, …],
 "arrivals": {"label", "seconds": [0, 2393, null, …]},
 "burned_areas": [{"label", "hour", "square_meters", "still_burning_square_meters"}, …]}
```

`illustrate` fails with a `Problem` if an ignition is off the grid or on a firebreak, if there are over a million winds, or if a fuel's rate in the strongest wind is over 30 km/h or would cross a cell in under 5 seconds. The other limits are types, such as `Side` (1 to 65,535 cells), `CellMeters` (1 to 1,000) and `Elevation` (10 km up or down). A number outside one panics, so check outside input with the type's `of`, as in `Side.of(n)`.

## How the fire moves
Each second, a cell gathers heat from those of its eight neighbors that are burning. It ignites when it has enough, and burns until its fuel is used up.
- **Rates.** A straight front on level ground moves at `calm_rate`, plus `wind_gain` for each km/h of wind behind it. A wind that blows along a front adds a sixth as much, so a fire's flanks speed up too. A small fire or a narrow head is slower, since fewer neighbors heat each cell.
- **The grid shows in the rates.** A calm front is up to 8% fast if it faces between a side and a corner. Each crossing is rounded up to a whole second, so a fast fire on small cells is slow: by about 1% if a cell takes 100 seconds, and by up to 17% near the limit of 5 seconds, or more uphill.
- **Slope.** Uphill, the rate doubles at `doubling_grade` percent, triples at twice that, and stops at eight times. Downhill it falls, to no less than half.
- **Burning out.** A `burn_minutes` that's too short lets the fire die, first at its back and sides. In calm air a lone cell needs about 2.5 times as long as a front takes to cross it. Leave it out, and a cell always burns long enough to light those at its four sides.

There are no flying embers, no moisture and no suppression.

## Speed
Rows are updated by SIMD, in vectors of 16 cells, and a vector is passed over while nothing in it can change. An hour is worked out as a whole, and gives exactly what stepping through its seconds would. Large grids are shared among all the cores, with the same answers on any number. Set `STET_CORES` to use fewer. If any fuel could cross more than 80 cells in an hour, the hour is worked out in parts, so one very fast cell can make a slow fire take several times as long.

These times are for an EPYC with AVX-512. Without that, spreading takes about 40% longer.

| Work | Four cores | One core | Memory |
|-|-|-|-|
| Spreading over 200 by 200 cells for 6 hours, where the plain version takes 3 s | 2 ms | 2 ms | 4 MB |
| 1,000 by 1,000 for 24 hours | 40 ms | 110 ms | 67 MB |
| 5,000 by 5,000 for 24 hours | 0.9 s | 3.2 s | 1.1 GB |
| A wind-shift explainer: making a terrain of 1,000 by 1,000, and four stories of 48 hours with all their frames and JSON | 0.1 s | 0.2 s | 137 MB |

The first three are from `stet build bench/main.stet -o tmp/bench && tmp/bench 1000 24`, and their memory includes the terrain and every frame. The last is a round of `stet build bench/explainer.stet -o tmp/explainer && tmp/explainer 40`.

For each cell, a terrain takes 12 bytes and a story 10, or 12 if it's over 253 hours. Each frame takes one more, and so does each frame in the JSON. While it runs, `illustrate` needs about 30 bytes for each cell of the area that the fire reaches. That's counted in whole tiles of 128 by 64 cells, so a thin grid or scattered ignitions need more: up to 230 MB for 1 by 65,535.

## What's proved, and what's tested
These are proved for every terrain, set of ignitions and list of winds:
- **A cell ignites only beside a burning one,** unless you lit it, and just the cells that you lit are alight at the start.
- **Fire never slips diagonally** between two touching firebreak cells. A firebreak never burns, and a frame's firebreaks are exactly the terrain's.
- **No cell ignites twice.** A later hour never moves an arrival from an earlier one, and two stories have the same arrivals until their winds differ. From one frame to any later one, no cell goes back.
- **The counts** of each frame are those of its cells, and total `burnable`, which is the number of the terrain's cells that have fuel.
- **The arrival times, frames and counts match a plain integer version,** tests/plain.stet. That covers the vector code's sums that wrap around, its arithmetic in floating point, the strips that it skips and the edges between tiles.
- **Each frame shows each cell as its arrival time and its fuel say,** however long the story is. `frames()` has the frame for each hour, at the terrain's size.
- **There's one burned area for each frame,** with its hour, the area of its burning and burned cells, and the area of those that are still burning.
- **`cut_firebreak` leaves no gap.** It clears a chain of touching cells from one end to the other, and changes nothing else.
- Every illustration, frame, set of arrival times and burned area has the label.
- `illustrate` fails with a `Problem` in the cases listed above, and in no others. The spot and the rate that it names are really at fault.
- The function that writes a frame's rows for the JSON writes the marks of that frame's cells.

proved.stet states the rules on spreading, core/illustration.stet those on the results, and tests/proofs/plain.stet the match. They go by way of core/model.stet, which says what a fire does in each second. The lemmas are in core/plot.stet and core/proofs/. A program that uses the package proves part of this again, which adds about half a minute to its first `stet prove`.

Where the proofs stop:
- **They're about calls that return.** It's only tested that a story which is accepted finishes, and doesn't panic. Indexes, sums and limits that aren't proved safe are checked at run time.
- **They take a parallel loop to give what a plain one would,** as Stet promises. test/cores.sh tests that the built package gives the same answers on 1, 2, 3, 4 and 16 cores.
- **They don't say that the model is a good one.** It's only tested that a front moves at the rate that was given, that a wind blows from the point that it's named for, and that wind and slope speed a front as described above.

These are only tested too:
- The rest of the JSON, against the standard encoder. That's its labels, its numbers, and where each frame's rows go.
- Making a terrain, and that a firebreak's line is straight.
- The words of a `Problem`, `hectares()`, and reading a frame by `at` or `rows`, or as text.
