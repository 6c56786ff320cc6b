# Notes

## Open questions about the spec
- **How does a fire start, if a cell ignites only beside a burning one?** The caller names the cells that are alight at hour 0. Those are the only exception, so there are no later starts and no flying embers.
- **Does "beside" include corners?** Yes, since the rule on diagonals would otherwise say nothing. A corner is closed only when both of the cells that flank it are firebreaks.
- **Which spread rates does the caller supply?** For each fuel, its rate in calm air and what each km/h of wind adds. For the terrain, the grade that doubles a rate. The package has no fuels of its own.
- **Must every cell of a row be computed in every step?** No. Rows are updated in vectors of 16 cells, but a vector in which nothing can change is passed over, and ground that the fire doesn't reach is never updated. Nor is there a step for each second: a vector's update works out when in the hour its cells ignite, and is repeated until that settles. The answers are those of updating every cell every second.
- **Should a wind speed up a fire's flanks?** It does, by a sixth of what it adds to the head. The demo's spruce has a calm rate of 45 m/h, and its flanks move at 154 in a wind of 25 km/h. The caller can't set that. The alternative is a third rate for each fuel, for its flanks.
- **How closely must a front keep to the caller's rate?** It's within what README.md says under "How the fire moves", with no warning. On 10-meter cells, 5,999 m/h comes out as 5,143, and 7,199 as 6,000. The alternatives are to refuse more stories, by asking for more than 5 seconds a cell, or to count time more finely, which would change every arrival.

## Rules that must always hold
1. A cell ignites only beside a burning one, unless the caller lit it.
2. No cell ignites twice: it goes from unburned to burning to burned, and never back, and no later hour moves its arrival.
3. A firebreak never burns, and fire never slips diagonally between two touching firebreak cells.
4. The unburned, burning and burned counts always total the burnable cells.
5. The counts, frames and arrival times match a plain integer version.
6. Every result is labeled as an illustration.
7. A wind changes nothing before its own hour, so two stories are the same until their winds differ.
8. The frames, arrival times, burned areas and JSON all tell of the same fire.
9. The answers are the same on any number of cores.

## Other rules
- Heat comes at the burning cell's rate, so a change of fuel is felt one cell late.
- A cell keeps the heat that it has gathered, and never cools.
- Wind never slows a front. One that's backing within 45 degrees of straight into it moves as it would in calm air.
- Crossing a cell takes a whole number of seconds, rounded up, and at least one however steep it is.
- A cell that ignites or burns out exactly on the hour has already done so in that hour's frame.
- The edge of the grid acts as a firebreak.
- The limit on rates applies to all of the terrain's fuel, even where the fire never goes.
- With no ignitions nothing burns, and with no winds there's only the frame for hour 0. An ignition may be listed twice.
