# wildfire

This Stet package spreads fire across made-up terrain, for pages that explain how fires move and why a wind shift matters. You give it fuels, slopes, firebreaks and a wind for each hour. It returns the fire's *story*, which has a frame for each hour, the time at which each cell ignited, and the burned areas. It can also compare the stories of two lists of winds, draw any hour as SVG, and write its results as JSON.

**Its results are illustrations, and never forecasts.** Each has a `label` that says so in English and French. The pictures carry that label, and you should show it beside whatever you draw yourself.

It's proved that a cell ignites only beside a burning one and never twice, that fire never slips between two touching firebreak cells, and that the frames, counts and arrival times match a plain integer version. How fast a front moves, what's in a picture and most of the JSON are only tested. [What's proved, and what's tested](#whats-proved-and-whats-tested) has the details, and the package has some [limits](#limits).

## Spreading a fire
Make a program, and add this package to it:

```sh
stet new fire tool empty
cd fire
stet add path/to/this/folder local/wildfire
```

Put this in src/main.stet, and run it with `stet run`. It lights a meadow, and lets it burn for three hours. In the last of them, the wind turns from the west to the north.

```stet
import local/wildfire { Fuel, Ground, Spot, Terrain, Wind, illustrate }

fn main() {
  // 120 meters an hour in calm air, and 20 more for each km/h of wind.
  grass = Fuel { calm_rate: 120, wind_gain: 20, burn_minutes: 60 }

  // 24 by 9 cells of 100 meters, on level ground.
  var land = Terrain(24, 9, 100, _ => Ground { cover: :fuel(grass) })
  land.cut_firebreak(Spot { x: 16, y: 0 }, Spot { x: 8, y: 8 })

  west = Wind { from: :w, kmh: 20 }
  story = illustrate(land, [Spot { x: 2, y: 2 }], [west, west, Wind { from: :n, kmh: 20 }])

  Console.print("{story.frame(3)}")
  Console.print("{story.burned_areas()[3].hectares()} hectares")
  if story.arrivals.at(Spot { x: 8, y: 2 }) is some(time) { Console.print("(8, 2) after {time}") }
}
```
```text
Illustration, not a forecast / Illustration, pas une prévision
Hour 3
.*xxxxxxx**.....#.......
**xxxxxxxx**...#........
*xxxxxxxxx**..#.........
**xxxxxxxx**.#..........
**xxxxxxx***#...........
****xxx****#............
**********#.............
*********#..............
.*******#...............
95 hectares
(8, 2) after 5723s
```
Here `.` is unburned, `*` is burning, `x` is burned and `#` is a firebreak.

## Comparing, and drawing
This program burns the meadow twice, under a wind that holds and one that turns, and asks when each fire reaches a farm. Then it saves two pictures in the current folder. Put it in src/main.stet in place of the first, let it write those two files by running `stet needs --fix`, and then run it with `stet run`.

```stet
import io
import local/wildfire {
  Fuel, Ground, NamedWinds, Place, Spot, Terrain, Wind, compare, draw_comparison, draw_story,
}

fn main() {
  grass = Fuel { calm_rate: 120, wind_gain: 20, burn_minutes: 60 }
  var land = Terrain(24, 9, 100, _ => Ground { cover: :fuel(grass) })
  land.cut_firebreak(Spot { x: 16, y: 0 }, Spot { x: 8, y: 8 })

  west = Wind { from: :w, kmh: 20 }
  holds = NamedWinds { name: "Holds", winds: [west, west, west] }
  turns = NamedWinds { name: "Turns", winds: [west, west, Wind { from: :n, kmh: 20 }] }
  farm = Place { name: "Farm", from: Spot { x: 1, y: 7 }, to: Spot { x: 0, y: 6 } }
  compared = compare(land, [Spot { x: 2, y: 2 }], holds, turns, [farm])

  Console.print("{compared.frame(3)}")
  if compared.places[0].sooner_by() is some(time) { Console.print("{time} sooner at the farm") }

  // The first picture shows both stories in English, and the second shows Turns alone in French.
  io.save("difference.svg", draw_comparison(compared, 3, :english))
  io.save("virage.svg", draw_story(land, compared.second, 3, :french, [farm]))
}
```
```text
Illustration, not a forecast / Illustration, pas une prévision
Hour 3
.==========1111.#.......
2===========111#........
============11#.........
2===========1#..........
2===========#...........
22=========#............
222=======#.............
222222222#..............
.2222222#...............
1936s sooner at the farm
```
Here the fire has reached `=` in both stories, `1` or `2` in that one only, and `.` in neither. A cell is reached once it's burning or burned.

A place is a rectangle of cells, which includes both of its corners and may hold firebreaks. Fire reaches it when one of its cells, or a cell touching it, ignites. A cell at its corner counts unless two firebreak cells close that corner.

A picture is `Text`, since a package that made it as `Html` would have to be trusted. Save it as a file, or put it in a page with `markup.any_html`. Names are escaped for you, and a picture has no ids, classes or styles, so several can share a page. **Show it at least 240 pixels wide.**

The demo makes a whole page that shows why a wind shift matters. To see it, run this in the package's folder, and open tmp/wind-shift.html:

```sh
stet build demo/main.stet -o tmp/demo && tmp/demo > tmp/wind-shift.html
```

## Calls
| Call | What it does |
|-|-|
| `Terrain(width, height, cell_meters, ground_at, doubling_grade: 20)` | It makes a terrain by asking your function for each spot's `Ground`, which is a fuel or `:firebreak`, with an `elevation_cm`. A spot's x counts east, and its y counts south. |
| `land.cut_firebreak(from, to)` | It clears a straight line that fire can't cross. |
| `illustrate(land, ignitions, winds)` | It lights the ignitions, and burns for an hour under each wind. A wind is named for which of the 16 compass points it comes from. |
| `story.frames()`, `story.frame(hour)` | These give the cells and their counts, at the start and after each hour. An hour past `story.hours` panics. |
| `story.winds` | It has the winds that the story was given. |
| `story.arrivals` | It has the second at which each cell ignited, if it did. |
| `story.burned_areas()` | It gives the area that the fire has reached in each frame, including what's still burning. |
| `to_json(story)` | It writes the frames, arrival times and burned areas as [JSON](#the-json). |
| `compare(land, ignitions, first, second, places)` | It tells the story under each of two `NamedWinds`, and keeps them in `compared.first` and `compared.second`. You may leave out `places`. |
| `compared.frames()`, `compared.frame(hour)` | These say which stories have reached each cell, with the `counts` and `square_meters` of `neither`, `both`, `first_only` and `second_only`. |
| `compared.places` | It says when each place is reached `in_first` and `in_second`, if ever. If it is in both, `sooner_by()` is how much sooner the second is, and is negative if that's later. |
| `comparison_to_json(compared)` | It writes all of the comparison as [JSON](#the-json). |
| `draw_comparison(compared, hour, language, height)` | It draws the comparison and its places, in `:english` or `:french`. You may leave out `height`. |
| `draw_story(land, story, hour, language, places, height)` | It draws any story. Pass the terrain that the story was told on, since a story doesn't keep the fuels. You may leave out `places` and `height`. |

`illustrate` fails with a `Problem` if an ignition is off the grid or on a firebreak, if there are over a million winds, or if a fuel's rate in the strongest wind is over 30 km/h or would cross a cell in under 5 seconds. The other limits are types, such as `Side` (1 to 65,535 cells), `CellMeters` (1 to 1,000) and `Elevation` (10 km up or down). A number outside one panics, so check outside input with the type's `of`, as in `Side.of(n)`.

Comparisons and pictures fail with a `Refusal` for lists of winds of different lengths, a place with a corner off the grid, an hour that the story doesn't have, a height that's too short, or either story's `Problem`. It names the place or the story. `draw_story` also refuses a terrain whose size or firebreaks aren't the story's, but can't tell if only its fuels differ.

## What's proved, and what's tested
These are proved for every terrain, set of ignitions and list of winds:
- **A cell ignites only beside a burning one,** unless you lit it, and just the cells that you lit are alight at the start.
- **Fire never slips diagonally** between two touching firebreak cells. A firebreak never burns, and a frame's firebreaks are exactly the terrain's.
- **No cell ignites twice.** A later hour never moves an arrival from an earlier one, and two stories have the same arrivals until their winds differ. From one frame to any later one, no cell goes back.
- **The counts** of each frame are those of its cells, and total `burnable`, which is the number of the terrain's cells that have fuel.
- **The arrival times, frames and counts match a plain integer version,** tests/plain.stet. So none of the shortcuts that make it fast changes an answer.
- **Each frame shows each cell as its arrival time and its fuel say,** however long the story is. `frames()` has the frame for each hour, at the terrain's size.
- **There's one burned area for each frame,** with its hour, the area of its burning and burned cells, and the area of those that are still burning.
- **`cut_firebreak` leaves no gap.** It clears a chain of touching cells from one end to the other, and changes nothing else.
- **A comparison holds both stories exactly as they'd be alone,** whatever its places.
- **A comparison agrees with its two stories, cell by cell.** Its four counts and areas are those of its cells, the counts total the burnable cells, and nothing is in one story only until the winds have differed.
- **Each place is reported in order, with the first second at which fire touches it** in each story, or with none if it never does.
- Every illustration, frame, set of arrival times, burned area, comparison, compared frame and report on a place has the label.
- `illustrate` fails with a `Problem` in the cases listed above, and in no others. The spot and the rate that it names are really at fault.
- `compare` fails in the cases listed above, and in no others, and the place or the story that it names is really at fault. A comparison's frames, and its pictures with no height, are refused for just the hours that it doesn't have.
- **When a comparison's picture is refused as too short, `least` is right.** That height and any greater are accepted at every hour of the comparison, and no lesser one is. For a story's picture, this is only tested.
- **Fitting a picture to a height never gives its map more room than its usual height, or less than 120 pixels** unless it was already shorter. It keeps room for the hour, the winds and the label, and for the scale bar and the legend whenever the map gets over 120. Only this sharing out is proved. Measuring each part, the map's usual height included, making room for a list of places, and drawing within the room are only tested.
- In a story's JSON, a frame's rows are written from that frame's cells, in order. Which mark stands for which state, and where the rows go in the JSON, are only tested.

The claims on spreading are in proved.stet, and those on the results are in core/illustration.stet, core/comparison.stet and core/place.stet. Those on a map's room are in core/picture/slot.stet, and the match with the plain version is in tests/proofs/plain.stet. They go by way of core/model.stet, which says what a fire does in each second. The lemmas are in core/plot.stet and core/proofs/. A program that uses the package proves part of this again, which adds about half a minute to its first `stet prove`. slow/as_a_caller.sh tests that it passes. To prove and test everything, run `stet prove --thorough` and then `stet test --thorough --scripts` in the package's folder.

The proofs stop short in three ways:
- **They're about calls that return.** It's only tested that a story, a comparison or a picture which is accepted finishes, and doesn't panic. Indexes, sums and limits that aren't proved safe are checked at run time.
- **They take a parallel loop to give what a plain one would,** as Stet promises. test/cores.sh tests that the built package gives the same answers on 1, 2, 3, 4 and 16 cores.
- **They don't say that the model is a good one.** It's only tested that a front moves at the rate that was given, that a wind blows from the point that it's named for, and that wind and slope speed a front as described above. Those tests time fronts that face the 16 compass points, in one fuel.

The rest of the package is tested, and not proved:
- **What's in a picture is only tested.** The tests read the SVG back, and check every cell's color, the label, the winds, the scale bar, the outlines and the names. They check that text is inside the picture by the widths of DejaVu Sans. No test uses a browser.
- **Where names and numbers go is only tested,** on made-up fires and places. The tests check that they're out of other outlines, apart from each other, off the fire, and in one spot at every hour.
- **It's only tested that firebreaks show,** from 240 pixels wide and beside outlines. That's judged by a model of a screen's pixels, tests/pictures/screen.stet.
- **It's only tested that a picture is as tall as it's told, with nothing cut off, and that its map stays put.** The same goes for how far a map shrinks, and for what's left out. Checksums keep pictures from changing by accident.
- A comparison's JSON and the rest of a story's, with their labels and numbers, are tested against the standard encoder.
- Other tests cover what `draw_story` refuses, which of several faults is reported, `sooner_by()`, making a terrain, and that a firebreak's line is straight. They also cover the words of a `Problem` or a `Refusal`, `hectares()`, and reading a frame by `at` or `rows`, or as text.

## Limits
- There are no flying embers, no moisture and no suppression.
- The times under [Speed](#speed) are for native code. A story of 1,000 by 1,000 cells for 48 hours took about 8 s as JavaScript, and under a second as WebAssembly.
- A fast fire on a steep hill can run at half its rate, since crossing a cell takes a whole number of seconds. It isn't refused.
- A place that includes its firebreak is reached, though the firebreak holds. To show that a town is spared, put its place just inside the ring.
- A list of places can crowd the legend out of a short picture.
- A name may cover part of a firebreak, and a ring of firebreak may hide a place that's under a pixel wide.
- A map whose cells are under a pixel is paler where fuels mix.
- A picture of over 10 MB may not open. One can be that large if its terrain has a million cells, and its fuel changes at every one.
- The description for screen readers has no places.

## How the fire moves
Each second, a cell gathers heat from those of its eight neighbors that are burning. It ignites when it has enough, and burns until its fuel is used up.
- **A fuel's rates are those of a straight front on level ground.** One that faces a side or a corner of the cells, such as north or northeast, moves at `calm_rate`, plus `wind_gain` for each km/h of wind straight behind it. A wind that blows along such a front adds a sixth as much, so a fire's flanks speed up too. A small fire or a narrow head is slower, since fewer neighbors heat each cell.
- **A front that faces between a side and a corner is faster.** It's up to 8% fast in calm air, and a wind that blows along it adds up to nearly a quarter of its gain. Take a fuel of 100 m/h, plus 20 for each km/h. A front from the ENE moves at 108 m/h in calm air, and at 227 with 25 km/h from the NNW. With that wind from the WNW, which is 45 degrees off straight into it, it still speeds up, to 116.
- **A fast fire on small cells is slow,** since each crossing is rounded up to a whole second. On level ground it's slow by about 1% if a cell takes 100 seconds, and by up to 17% near the limit of 5 seconds.
- **A slope scales the heat that each neighbor passes.** For a front that goes straight uphill, the rate about doubles at `doubling_grade` percent, about triples at twice that, and stops at eight times. Straight downhill it falls, to no less than half.
- **A front that crosses a steep hillside is faster than on level ground,** since it gains more heat from the cells below it than it loses from those above. That can outweigh going a little downhill. In calm air and the same fuel, a front from the west moves at 144 m/h across a hillside that rises 40% to the south, and at 126 if the ground also falls 5% to the east.
- **A `burn_minutes` that's too short lets the fire die,** first at its back and sides. In calm air a lone cell needs about 2.5 times as long as a front takes to cross it. Leave it out, and a cell always burns long enough to light those at its four sides.

## What's in a picture
A picture has the map, any places, the hour, the wind of the hour just ended, a scale bar, a legend with areas, the label and a description for screen readers. It fills the width that it's given, and its text is 13 pixels high when that's 360. A firebreak that shows at 360 wide still shows at 240, if fainter. A story's map has up to 133 shades for its fuels, and flames that fade with age.

**Places are outlined in purple.** An outline that has a firebreak just outside it moves in a little, so that both show. It may hide one that's just inside its own place. Places are named on the map if all of their names fit, and are otherwise numbered and listed below it. The fire has no say in that.
- A name or number goes above, below, left of, right of or inside its own outline. It's never in or across another place's, unless its own place is wholly within that one, and it keeps 8 pixels from any that's beside it.
- Of the spots that are free, it takes one that the fire never reaches, or else reaches last, and keeps it at every hour. In a comparison, both stories' fire counts. **If fire reaches all of its free spots, it may be over the fire.**
- A number with no free spot goes below the map, with a line that leads to its place.

**Give a picture a height** to fit it to a slot, as in `draw_comparison(compared, 3, :english, height: 500)`. That's in pixels when it's 360 wide. It's then exactly that tall, and with the same height, language and places, its map has the same position and size at every hour.
- Spare room is left white, at the foot.
- If it's too tall, its map shrinks, but not to under 120 pixels tall. Text never shrinks.
- If it's still too tall, what's below the map is left out from the bottom up, a whole item at a time. The legend's entries go first, then the scale bar, and then any listed places. **The label is never left out,** and the description for screen readers stays whole.
- A height with no room for the hour, the winds, the smallest map and the label is refused with `:too_short`, whose `least` is the least that would do.

## The JSON
A story's JSON has this shape. Its cells go row by row from the north.
```text
{"label", "width", "height", "cell_meters", "burnable",
 "frames": [{"label", "hour", "counts": {"unburned", "burning", "burned"}, "rows": ["x*.", "###"]}, …],
 "arrivals": {"label", "seconds": [0, 2393, null, …]},
 "burned_areas": [{"label", "hour", "square_meters", "still_burning_square_meters"}, …]}
```
A comparison's JSON holds one of those for each story:
```text
{"label", "width", "height", "cell_meters", "burnable",
 "first": {"label", "name", "winds": [{"from": "wnw", "kmh"}, …], "story"}, "second": the same,
 "frames": [{"label", "hour", "counts": {"neither", "both", "first_only", "second_only"},
             "square_meters": the same four, "rows": ["=1.", "2##"]}, …],
 "places": [{"label", "name", "from": {"x", "y"}, "to": {"x", "y"},
             "seconds": {"in_first", "in_second", "sooner_by"}, each a number or null}, …]}
```

## Speed
Rows are updated by SIMD, in vectors of 16 cells, and a vector is passed over while nothing in it can change. An hour is worked out as a whole, and gives exactly what stepping through its seconds would. Large grids are shared among all the cores, with the same answers on any number. Set `STET_CORES` to use fewer. If any fuel could cross more than 80 cells in an hour, the hour is worked out in parts, so one very fast cell can make a slow fire take several times as long.

These times are for native code, on an EPYC with AVX-512. Without that, spreading takes about 40% longer.

| Work | Four cores | One core | Memory |
|-|-|-|-|
| Spreading over 200 by 200 cells for 6 hours, where the plain version takes 3 s | 2 ms | 2 ms | 4 MB |
| 1,000 by 1,000 for 24 hours | 40 ms | 110 ms | 67 MB |
| 5,000 by 5,000 for 24 hours | 0.9 s | 3.2 s | 1.1 GB |
| A wind-shift explainer: making a terrain of 1,000 by 1,000, and four stories of 48 hours with all their frames and JSON | 0.1 s | 0.2 s | 137 MB |

The first three are from `stet build bench/main.stet -o tmp/bench && tmp/bench 1000 24`, and their memory includes the terrain and every frame. The last is a round of `stet build bench/explainer.stet -o tmp/explainer && tmp/explainer 40`.

On 1,000 by 1,000 cells of one fuel for 48 hours, a comparison and all its frames take 71 ms on four cores, as do the two stories and their frames. Its JSON takes 100 ms, and is 160 MB. Its picture takes 3 ms and 60 KB, and a story's 15 ms and 160 KB. Those are from `stet build bench/comparison.stet -o tmp/comparison && tmp/comparison 30`. A picture takes about 18 bytes for each run of one color in a row, so a large terrain whose fuel changes at every cell takes megabytes.

A picture that's given a height has to allow for every hour's legend. That adds about 2 ms to that comparison's picture, and 0.2 s for a story of a million hours in which 65,535 cells ignite one by one. It may also try its places on each size of map, which takes 3 ms for 40 places and up to a second for 1,000.

For each cell, a terrain takes 12 bytes and a story 10, or 12 if it's over 253 hours. Each frame takes one more, and so does each frame in the JSON. While it runs, `illustrate` needs about 30 bytes for each cell of the area that the fire reaches. That's counted in whole tiles of 128 by 64 cells, so a thin grid or scattered ignitions need more: up to 230 MB for 1 by 65,535.
