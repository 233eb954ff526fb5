# Notes

## Rules that must always hold
1. A thawed pocket under frozen ground is always listed as a layer of its own, however thin it is.
2. Thaw below the deepest working sensor is only ever given as a minimum.
3. The listed layers cover the measured depth, with no gaps and no overlaps.
4. A reading that was acknowledged is never lost or changed, and batches that come late or twice give the same answers.
5. The ground is never said to have frozen through in a winter when a sensor stayed thawed, or while a buried sensor that stayed thawed in an earlier winter hasn't been seen to freeze.
6. A marked layer that thaw has reached is `reached`, in the same year, in every forecast, whether a sensor or a probe shows that.
7. Nobody adds readings without the loggers' key, or reads or changes anything without a researcher's token.
8. A marked layer is never `not-approaching` when a blind summer follows the trend's last exact year, or while a pocket is measured closing on it, by a side's line or a sensor's. With `since`, the kept years decide about the pocket, once a kept summer counts for that side.
9. A thaw depth found across a sensor that didn't work always says so.
10. No mark looks safer in plain `FORECAST` than it would with no probes.
11. `since` keeps every depth from before its year out of the trend. If that year is no later than the string's first reading and first probe, the reply is the same as with no `since`.

## Other rules
These are the rules that neither SPEC.md nor README.md gives. *Clear* thaw or frost is over 0.1 °C above or below freezing.

### Strings
- An `INSTALL` that describes a string differently drops its retirements, lifts and probes, and keeps its marks. One that repeats the description changes nothing.
- Every researcher may do everything, and all loggers share one key.
- There's room for 10,000 strings, each with 1,000 marks, 1,000 retirements and 1,000 probes. Readings are kept for good, and only the disk limits them.

### Sensors and layers
- A sensor isn't working if it gave no value, gave one outside -80 to 70 °C, is retired, or has been lifted out of the ground. One that's stuck or drifting is believed until it's retired.
- The measured depth runs from the top working sensor to the deepest. With one sensor it's a layer of no thickness, and with none there are no layers.
- A boundary is interpolated in a straight line between the nearest working sensors, to the millimeter, and is never on a sensor. A pocket that lies wholly between two sensors can't be seen.
- Ground at or below its freezing point counts as frozen, unless its thaw is *remembered*. That lasts from the day after a sensor shows clear thaw until it shows clear frost, or is silent for over 10 days. It goes by whole days, so a reading isn't judged by those earlier on its own day, and a day with both clear thaw and clear frost leaves no thaw to remember.
- A pause is 7 or more days with every reading within 0.1 °C of the string's freezing point. It may span silences of up to 2 days.

### Thaw depths and probes
- A year's thaw depth comes from each sensor's warmest reading of the summer, and ends above the first sensor that never thawed. Thaw at the top sensor is taken to reach the surface. A minimum is never `rough`.
- A probe's depth is above zero and from the ground's surface, so a `LIFT` never changes it. Its date runs from the installation through tomorrow. Removing a probe from a date that couldn't have one is `ERR bad`, unless there's one there, as there may be if the server's clock was ahead.
- Of a year's deepest probes, an exact one wins a tie. One at the very depth of the deepest working sensor can be exact even if that sensor thawed, since the rod met frost there.
- A probe is judged by the whole summer as it's known now, with lifts and retirements. So later readings or corrections can turn an exact probe into a minimum, or back.

### Winters
- A sensor *had thawed* before a winter if it thawed in the summer before. So had one that worked in an earlier winter and never froze in it, watched or not, or that's still working and once showed clear thaw, until a later season shows clear frost. None counts while it's out of the ground, but it does again if a later `LIFT` puts it back.
- A winter that isn't `unfrozen` is `unsure` if an unwatched sensor never froze, or if one that had thawed didn't show clear frost. So if a pocket's sensor dies, no later winter is `frozen-through` while it's in the ground. And after a silence of over 10 days, `WINTERS` stays `unsure` of ground near freezing that `LAYERS` shows as frozen.
- A winter's pocket has a minimum for its bottom if no sensor below it froze.
- A pocket `last-froze` in the latest winter in which no other pocket overlapped it, and its sensors froze. Those are the ones inside it now and the ones that were at its depths then. One that had thawed has to have shown clear frost. Any other that gave no reading that winter is left out.

### Heave
- Heave shows only once the top sensor is out of the ground. It takes 14 frost-free days in July and August with 4 readings each, and a second sensor at least 10 cm down that still feels the daily wave. A loss of over a quarter of the damping between the two is a lift.
- The limit in `steady within` is rounded up to the millimeter. A lift is a minimum if, to the nearest millimeter, it's the lower sensor's whole depth.
- Heave only warns, and changes no depth. `LAYERS` and `PAUSES` never carry the warning, and nor does a year in `THAW` that has a probe and no summer readings.
- A `LIFT` ends the `heaved` warning from its year on, and starts a new baseline. So repeating the last lift for a later year clears a false alarm.

### Trends
- A mark is `reached` once a year's thaw depth or a probe gets down to its top, or thaw overlaps it at a season's warmest. Erosion and a sinking surface aren't modeled.
- The trend is a least-squares line, and its depths include `rough` and `heaved` ones. `earliest` moves the line to pass through the exact depth or minimum that was furthest beyond it. No forecast is earlier than the year after its trend's last exact one.
- A trend's minimums count from its first year on. In plain `FORECAST` they're the sensors', and any probed depth, exact or not, that's deeper than its year's depth from the sensors, or whose year has none. With `probes`, they're the probed minimums and, in each year with summer readings and no exact probed depth, the last sensor that thaw reached from the top, or zero if it reached none.
- `not-approaching` becomes `unknown` if the other forecast's trend deepens.
- With `since`, every rule for forecasts sees only the kept years, but for README.md's two exceptions. Each kept year is judged by the whole record, so earlier lifts, retirements, heave and remembered thaw still apply to it.

### Doubts
A mark that's *in doubt* has `or-sooner` with its years, and is `unknown` in place of `not-approaching`. There are four causes.
- **The trend was outrun.** One of its minimums is deeper than the line, or is from a summer in which every sensor thawed.
- **Thaw may have passed unguarded.** In some summer a sensor at or below the mark's top thawed, and no sensor above that one was watched and stayed frozen. Where ground under the permafrost is thawed, any long outage or unfinished summer does that.
- **Thaw may have hidden in a gap.** Some season had thaw in or at the edge of a gap that the mark is in. There's a gap above the top working sensor, below the deepest, around a dead one, and around one that wasn't watched and was silent on a day when another worked. It runs to the nearest sensors that didn't fail in either way.
- **A blind summer follows the trend's last exact year.** A summer is *blind* if it has readings, the top sensor never worked in it, and the highest sensor that did, if any, never thawed. One reading is enough, even if it's all `-`, and a `LIFT` that takes the top sensor out of the ground can do it.

A later exact year ends the last of those. The others don't end by themselves, though `since` can leave out their year. No probe clears the second or the third, or the first in plain `FORECAST`.

### Pockets that close on a mark
- Pockets are followed by least-squares lines through their distances from a mark, taken at each summer's warmest. The side above the mark and the side below it are followed separately.
- *A side's line* follows whichever pocket was nearest. A summer counts for that side if the working sensors on both sides of that pocket's nearer edge were watched, so never if that edge is a minimum.
- *A sensor's line*, on each side, follows the pocket that held that sensor, watched or not, and goes on through a lift. A summer counts even if the pocket's bottom is only a minimum, with the distance to the deepest working sensor.
- A line that has 3 or more summers and shrinks gives a year: the first, after the last of them, in which it's at or below zero. Only a side's line warns with 1 or 2.
- Either `pocket-reaches` turns `not-approaching` into `unknown`. A mark's years get `or-sooner` if a side's line has only 1 or 2 summers, or any line's year is no later than `expected`. So `or-sooner` can come with a later `pocket-reaches` from another line.
- `since`'s exception for a closing pocket holds if either kind of line shrinks in the earlier years, and no kept summer counts for that side's line, even if that's because its pocket froze. That `unknown` has no `pocket-reaches`.
