# Reviews

## 2027-01-07, of 5cd867a
Three bugs: two in how pictures name places, and a small one in the rates. I found none in the counts, the arrival times, the JSON or the rules on heights.

### What I tried
- 1,500 generated stories against the plain version, with extreme rates, slopes and burn times, mazes, tile edges, and 253 to 255 hours. Another 1,200, of up to a million cells and 300 hours, for panics and time. None differed or panicked, and the slowest took 3 s.
- 4,516 pictures with a height, read back by an XML parser beside their JSON and the same picture with no height. They had thin grids, up to 40 places, heights from the least to the greatest Int, and names with markup, control characters and other scripts. Heights, cells, scale bars and map positions were right, and the same on 1, 3 and 16 cores.
- A million hours, a name of a million letters, and 3,000 places. No call took over 2 s.
- Fronts that face a side, a corner and between the two, under all 16 winds.
- README.md's examples from another project. They print what it shows.
- I looked at a few pictures through librsvg, and at none in a browser.

### Bugs, worst first
"The square" is 100 by 100 level cells of 100 m, all `Fuel { calm_rate: 120, wind_gain: 20, burn_minutes: 60 }`, lit at (50, 50). Holds is three hours of west wind, and Turns is west, west and north, all at 20 km/h.

**1. A place's name is drawn inside its neighbor's outline, so the wrong place seems to burn.**
- Input: compare Holds and Turns on the square, with "Town" from (44, 58) to (62, 65) and "Farm" from (51, 66) to (55, 70). Then `draw_comparison(compared, 3, :english)`.
- Right answer: a reader can tell which outline is which. The places don't overlap, and `compared.places` says that Turns reaches Town after 9,975 s, and that neither story reaches Farm. There's free room below Farm and on both sides.
- What it did: it wrote "Farm" in the middle of Town's outline (the text is at 191.9, 343.4, and Town is 159.6 to 224.2 by 323.2 to 350.4). "Town" is above that, on the fire, and Farm's own outline is empty. So the picture shows fire entering a box that says "Farm".

**2. Two places' numbers run together, and read as a third place's.**
- Input: the same comparison, with twelve places. "House 1" is from (52, 59) to (53, 60), and "House 2" from (55, 59) to (56, 60). For i from 0 to 9, "House {i + 3}" is from (5 + 9i, 15) to (6 + 9i, 16). Then `draw_comparison(compared, 3, :english, height: 820)`.
- Right answer: the map shows a 1 and a 2. Turns reaches Houses 1 and 2, and neither story reaches House 12.
- What it did: it centered "1" at x = 188.76 and "2" at 197.52, on one line. A digit is about 8.3 wide, so they read as "12", just like House 12's own number. The map has two 12s, one of them on the fire, and no 1 or 2. With no height they're 10.2 apart, and still read as "12".

**3. A front that faces between a side and a corner gets more from the wind than is stated.**
- Input: 161 by 161 level cells of 100 m, all `Fuel { calm_rate: 100, wind_gain: 20 }`, with a straight front that comes from the ENE, lit and timed as in tests/fronts.tests. In calm air it moves at 108.2 m/h. Give it 48 hours of 25 km/h from the NNW, which is along it, or from the WNW, which is 45 degrees off straight into it.
- Right answer: about 192 m/h in the first, since README.md says that a wind along a front "adds a sixth as much", which is 83. And 108.2 in the second, since NOTES.md says that a front "backing within 45 degrees of straight into it moves as it would in calm air". Fronts from the E and the NE do both. The only error that README.md gives for a front's direction is 8%, in calm air.
- What it did: 227.0 m/h, so the wind added nearly a quarter of its gain, and 115.7 m/h. With the demo's spruce (45 and 26) it's 201.6 for 157, and 58.4 for 48.7. A front from 80 degrees is only 32.5 off the WNW wind, and speeds up too, from 105.8 to 109.1. The fault may be in the words and not the model.

### For the owner to decide
These are as README.md or NOTES.md describes, but could hurt a reader or a caller.
- **A few places can cost a short picture its whole legend.** Give the square's comparison Farm (10, 10)–(19, 19), Village (60, 70)–(69, 79), School (72, 70)–(76, 74), Lake Road (80, 20)–(85, 25), Camp (20, 80)–(25, 85) and Mill (40, 70)–(45, 75). At a height of 486 it's whole. At 485 the names become a list, and only "Not reached" is left of the legend. At 467 nothing says which color is which story, and at 333 the places have numbers and no names. The caller isn't told.
- **The label outranks the ticket's least height.** This is NOTES.md's open question. The least height is 42 pixels more than the ticket's words give.
- **A place is "reached" though its firebreak holds,** if its rectangle includes the firebreak. On the square, cut a closed ring through (54, 48), (58, 48), (58, 52) and (54, 52). A place with those corners is reached after 3,281 s, though none of its cells ever burns. One that's drawn just inside the ring is never reached.
- **A fast fire on a steep hill can run at half its rate, with no refusal.** On cells of 5 m with a `calm_rate` of 3,500 and a grade of 80%, a front should climb at 17,500 m/h, and it climbs at 9,000. README.md says "up to 17% … or more uphill".
- **`draw_story` accepts a terrain with the wrong fuels,** and shades the map by fuels that the fire never met.
