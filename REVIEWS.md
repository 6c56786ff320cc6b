# Reviews

## 2027-01-07, of 5cd867a
Three bugs: two in how pictures name places, and a small one in the rates. I found none in the counts, the arrival times, the JSON or the rules on heights.

### What I tried
- 1,500 generated stories against the plain version, with extreme rates, slopes and burn times, mazes, tile edges, and 253 to 255 hours. Another 1,200, of up to a million cells and 300 hours, for panics and time. None differed or panicked, and the slowest took 3 s.
- 4,516 pictures with a height, read back by an XML parser beside their JSON and the same picture with no height. They had thin grids, up to 40 places, heights from the least to the greatest Int, and names with markup, control characters and other scripts. Heights, cells, scale bars and map positions were right, and the same on 1, 3 and 16 cores.
- A million hours, a name of a million letters, and 3,000 places. No call took over 2 s.
- Fronts that face a side, a corner and between the two, under all 16 winds.
- README.md's examples from another project. They print what it shows.
- I looked at a few pictures through librsvg, and at none in a browser.

### Bugs, worst first
"The square" is 100 by 100 level cells of 100 m, all `Fuel { calm_rate: 120, wind_gain: 20, burn_minutes: 60 }`, lit at (50, 50). Holds is three hours of west wind, and Turns is west, west and north, all at 20 km/h.

**1. A place's name is drawn inside its neighbor's outline, so the wrong place seems to burn.**
- Input: compare Holds and Turns on the square, with "Town" from (44, 58) to (62, 65) and "Farm" from (51, 66) to (55, 70). Then `draw_comparison(compared, 3, :english)`.
- Right answer: a reader can tell which outline is which. The places don't overlap, and `compared.places` says that Turns reaches Town after 9,975 s, and that neither story reaches Farm. There's free room below Farm and on both sides.
- What it did: it wrote "Farm" in the middle of Town's outline (the text is at 191.9, 343.4, and Town is 159.6 to 224.2 by 323.2 to 350.4). "Town" is above that, on the fire, and Farm's own outline is empty. So the picture shows fire entering a box that says "Farm".

**2. Two places' numbers run together, and read as a third place's.**
- Input: the same comparison, with twelve places. "House 1" is from (52, 59) to (53, 60), and "House 2" from (55, 59) to (56, 60). For i from 0 to 9, "House {i + 3}" is from (5 + 9i, 15) to (6 + 9i, 16). Then `draw_comparison(compared, 3, :english, height: 820)`.
- Right answer: the map shows a 1 and a 2. Turns reaches Houses 1 and 2, and neither story reaches House 12.
- What it did: it centered "1" at x = 188.76 and "2" at 197.52, on one line. A digit is about 8.3 wide, so they read as "12", just like House 12's own number. The map has two 12s, one of them on the fire, and no 1 or 2. With no height they're 10.2 apart, and still read as "12".

**3. A front that faces between a side and a corner gets more from the wind than is stated.**
- Input: 161 by 161 level cells of 100 m, all `Fuel { calm_rate: 100, wind_gain: 20 }`, with a straight front that comes from the ENE, lit and timed as in tests/fronts.tests. In calm air it moves at 108.2 m/h. Give it 48 hours of 25 km/h from the NNW, which is along it, or from the WNW, which is 45 degrees off straight into it.
- Right answer: about 192 m/h in the first, since README.md says that a wind along a front "adds a sixth as much", which is 83. And 108.2 in the second, since NOTES.md says that a front "backing within 45 degrees of straight into it moves as it would in calm air". Fronts from the E and the NE do both. The only error that README.md gives for a front's direction is 8%, in calm air.
- What it did: 227.0 m/h, so the wind added nearly a quarter of its gain, and 115.7 m/h. With the demo's spruce (45 and 26) it's 201.6 for 157, and 58.4 for 48.7. A front from 80 degrees is only 32.5 off the WNW wind, and speeds up too, from 105.8 to 109.1. The fault may be in the words and not the model.

### For the owner to decide
These are as README.md or NOTES.md describes, but could hurt a reader or a caller.
- **A few places can cost a short picture its whole legend.** Give the square's comparison Farm (10, 10)–(19, 19), Village (60, 70)–(69, 79), School (72, 70)–(76, 74), Lake Road (80, 20)–(85, 25), Camp (20, 80)–(25, 85) and Mill (40, 70)–(45, 75). At a height of 486 it's whole. At 485 the names become a list, and only "Not reached" is left of the legend. At 467 nothing says which color is which story, and at 333 the places have numbers and no names. The caller isn't told.
- **The label outranks the ticket's least height.** This is NOTES.md's open question. The least height is 42 pixels more than the ticket's words give.
- **A place is "reached" though its firebreak holds,** if its rectangle includes the firebreak. On the square, cut a closed ring through (54, 48), (58, 48), (58, 52) and (54, 52). A place with those corners is reached after 3,281 s, though none of its cells ever burns. One that's drawn just inside the ring is never reached.
- **A fast fire on a steep hill can run at half its rate, with no refusal.** On cells of 5 m with a `calm_rate` of 3,500 and a grade of 80%, a front should climb at 17,500 m/h, and it climbs at 9,000. README.md says "up to 17% … or more uphill".
- **`draw_story` accepts a terrain with the wrong fuels,** and shades the map by fuels that the fire never met.

## 2027-01-07, a second look, of a12c212
Four more bugs: three where a picture's cells are in its SVG but can't be seen, and a small one in the rates. The code hasn't changed since the review above, so its three still stand.

### What I tried
- Pictures as pixels, through librsvg at 320 to 1,440 wide, with places beside fires and firebreaks, and names in Tłı̨chǫ, Inuktitut and Cyrillic. This machine has no browser, so I saw none in one.
- 120 generated comparisons built four ways: with AVX-512, without it, as JavaScript and as WebAssembly. Their JSON and pictures had the same checksums. The meadow is also right in a Stet web page, in the simulated browser.
- Fires from one cell, in winds from the W, WNW and NW. Each one's center lay within 0.1 degrees of downwind.
- Fronts in three directions, going up, down and across slopes of 5% to 140%.
- Grids of a million cells or more, with 500,000 ignitions, a million fuels, a year of winds, 500 nested places, or rough and steep ground. No comparison took over 5 s. A story's JSON of 4.7 GB had no gaps, and its last frame's burning cells matched its count.
- Both stories of 108 comparisons, drawn side by side at one height. Each pair had maps of the same size.

### Bugs, worst first
The square, its grass, Holds and Turns are as above. The first three break NOTES.md's rule 12, that a picture shows every cell. No page warns of them.

**1. A place's name is written over the fire, and can hide nearly all of it.**
- Input: compare Holds and Turns on the square, with the one place "Fort McMurray" from (50, 60) to (59, 67). Then `draw_comparison(compared, 3, :english)`, with no height, and with 480 and 428.
- Right answer: the reader sees the 41 ha that burn only when the wind turns, running south toward the town. That's what the picture is for. The ground just south of the town is empty in both stories, and has room for the name.
- What it did: it put the name north of the town, on the fire. With no height, the letters and their white edge cover 66% of "Only in: Turns". At 480 they cover 62% of that, and 56% of "Reached in both". At 428 they cover 91% of "Reached in both" and 89% of "Only in: Holds", so all that's left of the fire is a few specks between the letters.

**2. A place's outline hides the firebreak that saves it.**
- Input: 300 by 300 level cells of 30 m, of the same grass, lit at (100, 150). Cut a closed ring through (140, 130), (170, 130), (170, 170) and (140, 170), and put "Town" just inside it, from (141, 131) to (169, 169). Draw hour 3 of Holds, or of its comparison with Turns, with no height.
- Right answer: the ring shows, as it does when there's no place. It's why the fire stops, and why neither story reaches Town.
- What it did: not one pixel of the map has the firebreak's color, at 360 or at 1,440 wide. With no place, 160 and 2,676 do. So the fire seems to stop by itself at the town's edge. This is how a caller has to draw a guarded town, since one that includes its ring counts as reached.

**3. A whole firebreak can vanish when a picture is shown under 360 wide.**
- Input: 200 by 200 level cells of 30 m, of the same grass, lit at (100, 100), with a firebreak from (122, 0) to (122, 199). Compare Holds and Turns, and show `draw_comparison(compared, 3, :english, height: 480)` 320 pixels wide.
- Right answer: a line down the map, as at 360, if a little fainter. README.md says that a picture "fills the width that it's given", and gives no least width.
- What it did: there's no line at all, and the fire has a straight east edge with nothing to explain it. Of 30 columns that I tried for the line on a grid of this size, 4 vanished at 320 wide, and 1 at 343. With no height, 3 of 30 vanished on a grid of 330 by 330 at 320 wide. These are real pixels, so a dense phone screen should be spared, but not a narrow column on a monitor, or a thumbnail.

**4. Small: on a hillside, a front that's going downhill can be faster than on level ground.**
- Input: 161 by 161 cells of 100 m, all `Fuel { calm_rate: 100, wind_gain: 20 }`, with an `elevation_cm` of 4000y - 500x. So the ground falls 5% to the east, and rises 40% to the south. Light all of the column x = 65, give it 48 calm hours, and time the front from (75, 80) to (85, 80).
- Right answer: under 100 m/h, since the front moves east, and README.md says of the rate that "Downhill it falls". Without the 4000y it's 75.
- What it did: 126 m/h. Without the 500x, so that the front neither climbs nor falls, it's 144 for 100, or 115 if the hillside is 20%. README.md gives nothing for a slope across a front. The fault may be in the words and not the model.

### For the owner to decide
- **The first bug of the review above is worse with numbers.** Give the square's comparison nine touching places of 6 by 6 cells, three by three from (40, 60), listed row by row. Each number is drawn a row too far north, so the boxes of places 1 to 6 say 4 to 9, and the last three are empty.
- **White shows through a map whose cells are under a pixel.** On the benchmark's explainer, the edges between fuels become faint pale lines, a little like its firebreaks. With five fuels that change at every cell, a map of 340 by 340 averages (110, 148, 96), and one of 341 by 341 averages (154, 181, 142). That's paler than four of the legend's five shades.
- **A very large picture may not open.** README.md says that one can take megabytes. Those five fuels on 1,000 by 1,000 cells take 15.8 MB, and librsvg, with its default limits, stops reading at 10 MB. At 700 by 700 it opens.
- **README.md's times don't hold in JavaScript,** which is what a Stet web page runs. Making the explainer's terrain and one of its stories takes 7 s there, and 0.6 s as WebAssembly.
- **A screen reader is told nothing of the places.** The picture is one image, and its description has only the winds and the areas.
