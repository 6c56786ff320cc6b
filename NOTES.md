# Notes

## Open questions about the spec
None.

## Rules that must always hold
1. A cell ignites only beside a burning one, unless the caller lit it.
2. No cell ignites twice: it goes from unburned to burning to burned, and never back, and no later hour moves its arrival.
3. A firebreak never burns, and fire never slips diagonally between two touching firebreak cells.
4. The unburned, burning and burned counts always total the burnable cells.
5. The counts, frames and arrival times match a plain integer version.
6. Every result is labeled as an illustration.
7. A wind changes nothing before its own hour, so two stories are the same until their winds differ.
8. The frames, arrival times, burned areas and JSON all tell of the same fire.
9. The answers are the same on any number of cores.
10. A comparison holds each story exactly as it would be alone, whatever its places, and agrees with the two cell by cell.
11. A comparison's four counts total the burnable cells, and nothing is in one story only until the winds have differed.
12. A picture shows every cell as its frame or comparison has it, and carries the label.
13. A picture that's given a height is exactly that tall, and nothing in it is cut off.
14. Given the same height, language and places, a picture's map stays put from one hour to the next.
15. A name or number is never in or across another place's outline, unless its own place is wholly within that one.
16. A name or number never runs into another, and those that are side by side are at least 8 pixels apart.
17. No name or number covers fire while one of its free spots is clear. It has the same spot at every hour, and the fire never decides whether places are named or numbered.
18. A firebreak that shows when a picture is 360 pixels wide shows at any width down to 240.
19. An outline hides no firebreak outside its place.

## Other rules
- Only the caller's ignitions start a fire, all at hour 0.
- "Beside" includes corners. A corner is closed only when both of the cells that flank it are firebreaks.
- Heat comes at the burning cell's rate, so a change of fuel is felt one cell late.
- A cell keeps the heat that it has gathered, and never cools.
- Wind never slows a front. One that's backing within 45 degrees of straight into it moves as it would in calm air.
- Crossing a cell takes a whole number of seconds, rounded up, and at least one however steep it is.
- A cell that ignites or burns out exactly on the hour has already done so in that hour's frame.
- The edge of the grid acts as a firebreak.
- The limit on rates applies to all of the terrain's fuel, even where the fire never goes.
- With no ignitions nothing burns, and with no winds there's only the frame for hour 0. An ignition may be listed twice.
- A comparison checks its lists' lengths, then its places in order, then its first story and its second. So a fault that both stories share, such as a bad ignition, is reported of the first.
- Names may be empty, or the same as each other.
- Two fuels are different if any of their numbers is. The slowest in calm air is darkest, and a terrain's shades are the same at every hour. A flame's color goes by its age alone, and is the same in every picture.
- A character that SVG can't hold, such as most control characters, is drawn as U+FFFD. A tab or a line break in a name is drawn as a space.
- Names or numbers are side by side if their lines, which are 18 pixels tall, are level by any amount.
- Fire reaches a spot when any cell under its words, or under their white edge, ignites at any hour of the story. A story that's drawn alone goes by its own fire only.
- Of spots that the fire treats alike, one that crosses no outline is best, and then one that's off the map. After that the order is above, below, right, left and inside. A name that's inside is centered.
- Places take their spots in the order given, as if there were no fire, and that decides whether they're numbered. Each then moves away from the fire as far as the others' spots let it.
- A place that's under about 5 pixels across has no room for an outline within its edge, so the firebreaks around it are drawn over the outline. If it's under a pixel of the screen, a ring may hide all of it.
- A name or number avoids the fire, but not firebreaks, and may cover part of one.
- Two places with the same rectangle are each within the other.
- A calm wind has no compass point. A picture says "Calm, 0 km/h".
- Given a height, the map is sized for the hour whose legend is tallest, so other hours may have room to spare. A map that shrinks is the tallest whole number of pixels at which everything fits.
- Given a height, hour 0 leaves the winds' room blank, unless there are no winds at all. So the least height is the same at every hour.
- The items that can be left out are, from the bottom up: each entry of the legend, the scale bar, each place in the list of names, and each row of numbers that had no room on the map, with their leading lines. Each hour leaves out only what it must, and the map doesn't grow back into the room that's freed.
- A picture's height is checked last, after its hour, terrain and places.
