# Notes

## Open questions about the spec
None.

## Rules that must always hold
1. A cell ignites only beside a burning one, at a side or a corner, unless the caller lit it at hour 0.
2. No cell ignites twice: it goes from unburned to burning to burned, and never back.
3. A firebreak never burns, and fire never slips diagonally between two touching firebreak cells. One alone doesn't close a corner.
4. A wind changes nothing before its own hour. So no later hour moves an arrival, and two stories are the same, alone or compared, until their winds differ.
5. The counts of every frame total the burnable cells: a story's three, and a comparison's four.
6. The frames, counts, arrival times, burned areas and JSON all tell of the same fire, which is that of a plain integer version, on any number of cores.
7. Every result, and every picture, is labeled as an illustration.
8. A comparison holds each story exactly as it would be alone, whatever its places, and agrees with the two cell by cell.
9. A picture shows every cell as its story's or its comparison's frame has it.
10. A picture that's given a height is exactly that tall, and nothing in it is cut off. With the same height, language and places, its map stays put from one hour to the next.
11. A name or number is never in or across another place's outline, unless its own place is wholly within that one or has the same rectangle.
12. A name or number never runs into another. Two whose lines, which are 18 pixels tall, are level by any amount are at least 8 pixels apart.
13. No name or number covers fire while one of its free spots is clear. It has the same spot at every hour, and the fire never decides whether places are named or numbered.
14. A firebreak that shows when a picture is 360 pixels wide shows at any width down to 240, and no outline hides one that's outside its place.

## Other rules

### The fire
- Heat comes at the burning cell's rate, so a change of fuel is felt one cell late.
- A cell keeps the heat that it has gathered, and never cools.
- Wind never slows a front. One that's backing within 22.5 degrees of straight into it moves as it would in calm air. At 45 degrees, that's still so of a front that faces a side or a corner of the cells, but one that faces between them gets up to 1.5% of the wind's gain.
- However steep the ground is, crossing a cell takes at least a second.
- A cell that ignites or burns out exactly on the hour has already done so in that hour's frame.
- The edge of the grid acts as a firebreak.

### What's accepted
- The limit on rates goes by each of the terrain's fuels alone, even where the fire never goes.
- With no ignitions nothing burns, and with no winds there's only the frame for hour 0. An ignition may be listed twice.
- Names may be empty, or the same as each other.
- The first fault that's found is the one reported. A comparison checks its lists' lengths, then its places in order, then its first story and its second, so a fault that both stories share is reported of the first. A picture checks its hour, its terrain, its places and then its height.

### Colors and words
- Two fuels are different if any of their numbers is. The slowest in calm air is darkest, and a terrain's shades are the same at every hour.
- A flame's color goes by its age alone, and is the same in every picture.
- A character that SVG can't hold, such as most control characters, is drawn as U+FFFD. A tab or a line break in a name is drawn as a space.
- A calm wind has no compass point. A picture says "Calm, 0 km/h".

### Places on a map
- Places take their spots in the order given, as if there were no fire, and that decides whether they're numbered. Each then moves away from the fire as far as the others' spots let it.
- Fire reaches a spot when any cell under its words, or under their white edge, ignites at any hour of the story. A story that's drawn alone goes by its own fire only.
- Of spots that the fire treats alike, one that crosses no outline is best, and then one that's off the map. After that the order is above, below, right, left and inside. A name that's inside is centered.
- A place that's under about 5 pixels across has no room for an outline within its edge, so the firebreaks around it are drawn over the outline.

### Pictures that are given a height
- The map is sized for the hour whose legend is tallest, so other hours may have room to spare. A map that shrinks is the tallest whole number of pixels at which everything fits.
- Hour 0 leaves the winds' room blank, unless there are no winds at all. So the least height is the same at every hour.
- Once the list of places has been left out, the rows of numbers below the map go too, from the bottom up, with their leading lines.
- Each hour leaves out only what it must, and the map doesn't grow back into the room that's freed.
