# Notes

## Rules that must always hold
1. A thawed pocket under frozen ground is always listed as a layer of its own, however thin it is.
2. Thaw below the deepest working sensor is only ever given as a minimum.
3. The listed layers cover the measured depth, with no gaps and no overlaps.
4. A reading that was acknowledged is never lost or changed, and batches that come late or twice give the same answers.
5. I'm never told that the ground froze through in a winter when a sensor stayed thawed, or while a buried sensor that stayed thawed in an earlier winter hasn't been seen to freeze.
6. A marked layer that thaw has reached is `reached`, in the same year, in every forecast, whether a sensor or a probe shows that.
7. Nobody adds readings without the loggers' key, or reads or changes anything without a researcher's token.
8. A marked layer is never `not-approaching` while a pocket is measured closing on it, by a side's line or a sensor's. With `since`, the kept years decide, once a kept summer counts for that side.
9. A thaw depth found across a sensor that didn't work always says so.
10. No mark looks safer in plain `FORECAST` than it would with no probes.
11. No depth from before the year that `since` names is in the trend.
12. `since` a year no later than the string's first reading and first probe gives the same reply as no `since`.
13. A marked layer is never `not-approaching` when a blind summer follows the trend's last exact year.

## Other rules
- A sensor isn't working if it gave no value, gave one outside -80 to 70 °C, is retired, or has been lifted out of the ground. One that's stuck or drifting is believed until it's retired.
- The measured depth runs from the top working sensor to the deepest. With one sensor it's a layer of no thickness, and with none there are no layers.
- A boundary is interpolated in a straight line between the nearest working sensors, to the millimeter, and is never on a sensor. A pocket that lies wholly between two sensors can't be seen.
- Ground at exactly its freezing point counts as frozen, unless its thaw is remembered.
- A sensor that was over 0.1 °C above freezing counts as thawed on the days that follow, until it's over 0.1 °C below freezing or is silent for over 10 days. This goes by whole days, so a reading isn't judged by those earlier on its own day, and a day with both clear thaw and clear frost leaves no thaw to remember.
- So after a silence of over 10 days, `LAYERS` shows ground in the pause near freezing as frozen, while `WINTERS` stays `unsure`.
- Winter is January to June, and summer is July to December. A sensor was watched if it had no silence of over 10 days in the season, counting both ends.
- A year's thaw depth comes from each sensor's warmest reading of the summer, and ends above the first sensor that never thawed. Thaw at the top sensor is taken to reach the surface. If the top sensor never thawed, the answer is `>=0.000`.
- A sensor is dead in a season if it's in the ground and never worked while another did, even if that's because it was retired. An exact thaw depth is `rough` if a dead sensor lies between the two that it comes from, and keeps its place in the trend. A dead sensor elsewhere doesn't make it so, and a minimum is never `rough`.
- A probe's depth is above zero and from the ground's surface, so a `LIFT` never changes it. Its date is in July to December, from the installation through tomorrow in UTC. Removing a probe from any other date is `ERR bad` too, unless there's one there, as there may be if the server's clock was ahead.
- A year's probed depth is its deepest probe, and an exact one wins a tie. A probe is a minimum if it has `>=`, is dated outside August 15 to September 30, is shallower than the last sensor that thaw reached from the top that summer, or is deeper than every sensor that worked that summer, or none worked. So one at the very depth of the deepest working sensor is exact even if that sensor thawed, since the rod met frost there.
- That's judged by the whole summer as it's known now, with lifts and retirements. So later readings or corrections can turn an exact probe into a minimum, or back.
- A year with a probe and no summer readings is never `heaved` in `THAW`. `LAYERS`, `WINTERS`, `PAUSES` and `HEAVE` take no notice of probes.
- A sensor *had thawed* before a winter if it thawed in the summer before. So had one that worked in an earlier winter and never froze in it, watched or not, or that's still working and was once over 0.1 °C above freezing, until a later season has it over 0.1 °C below freezing. None counts while it's out of the ground, but it does again if a later `LIFT` puts it back.
- A winter is `unsure` if an unwatched sensor never froze, or if one that had thawed wasn't seen over 0.1 °C below freezing. So if a pocket's sensor dies, no later winter is `frozen-through`.
- A pocket `last-froze` in the latest winter in which no other pocket overlapped it, and its sensors froze. Those are the ones inside it now and the ones that were at its depths then. One that had thawed has to have been seen over 0.1 °C below freezing. Any other that gave no reading that winter is left out.
- A pause is 7 or more days with every reading within 0.1 °C of freezing. It may span silences of up to 2 days.
- Heave is inferred from the daily temperature wave, and only warns. Depths change when a researcher enters a measured lift, and `LAYERS` and `PAUSES` never carry the warning.
- Heave shows only once the top sensor is out of the ground. It takes 14 frost-free days in July and August with 4 readings each, and a second sensor at least 10 cm down that still feels the daily wave. A loss of over a quarter of the damping between the two is a lift. Its height counts from the baseline year, where `LIFT` counts from the installation.
- The limit in `steady within` is rounded up to the millimeter. A lift is a minimum if, to the nearest millimeter, it's the lower sensor's whole depth.
- A `LIFT` ends the `heaved` warning from its year on, and starts a new baseline. Repeating the last lift clears a false alarm.
- A marked layer is exposed, or `reached`, when thaw touches it. Erosion and a sinking surface aren't modeled.
- The trend is a least-squares line through at least 3 exact thaw depths, including `heaved` ones. They're the sensors' in plain `FORECAST`, and the probed ones in `FORECAST string probes`, whose trend is never `rough` or `heaved`. `earliest` moves the line to pass through the exact depth or minimum that was furthest beyond it. No forecast is earlier than the year after its trend's last exact one.
- Plain `FORECAST`'s minimums are the sensors', and any probed depth, exact or not, that's deeper than its year's depth from the sensors, or whose year has none.
- With `probes`, they're the probed minimums and, in each year with summer readings and no exact probed depth, the last sensor that thaw reached from the top, or zero if it reached none.
- Minimums count from the trend's first year on. One that's deeper than the line, or from a summer in which every sensor thawed, adds `or-sooner` to a forecast and turns `not-approaching` into `unknown`.
- So does a summer in which a sensor at or below the mark's top thawed, and no sensor above that one was watched and stayed frozen. Where ground under the permafrost is thawed, any long outage or unfinished summer does that.
- So does any season with thaw in or at the edge of a gap that the mark is in. There's a gap above the top working sensor, below the deepest, around a dead one, and around one that wasn't watched and was silent on a day when another worked. It runs to the nearest sensors that didn't fail in either way.
- None of those three warnings ends by itself, but `since` can leave out its year. No probe clears the second or the third, or the first in plain `FORECAST`.
- A summer is *blind* if it has readings, the top sensor never worked in it, and the highest sensor that did, if any, never thawed. One reading is enough, even if it's all `-`. A blind summer after the last exact year of a forecast's own trend adds `or-sooner` to every mark with years, and turns `not-approaching` into `unknown`. So a later exact year ends that warning.
- `not-approaching` also becomes `unknown` if the other forecast's trend deepens.
- A mark is also `reached` if a pocket overlapped it at a season's warmest, or any probe got down to its top. The year is the first in which any of those happened, in both forecasts. A `reached` line has nothing after its year.
- The nearest pocket above a mark and the nearest below it are followed separately, in both forecasts. Each side has one line, whichever pocket was nearest.
- A side's distance is taken from the layers at each summer's warmest. The summer counts if the working sensors on both sides of that pocket's nearer edge were watched, so never if that edge is a minimum.
- With 3 or more such summers, a least-squares line through the distances that shrinks gives that side a year: the first, after the last of them, in which it's at or below zero.
- Each sensor has a line on each side too, through the distances to the pocket that held it at each summer's warmest, watched or not. A summer counts even if that pocket's bottom is only a minimum, with the distance to the deepest working sensor. The line goes on through a lift. With 3 or more summers, one that shrinks gives a year as a side's does. Any other adds nothing.
- `pocket-reaches` gives the soonest year of all those lines. If none has one, it's `pocket-reaches unknown` when a side has only 1 or 2 summers.
- Either ending turns `not-approaching` into `unknown`. A forecast with years gets `or-sooner` if a side has only 1 or 2 summers, or any line has a year that's no later than `expected`. So `or-sooner` can come with a later `pocket-reaches` from another line.
- With `since`, these rules for forecasts see only that year and the later ones, for both trends, `rough` and `heaved`, minimums, warnings and pockets. Each kept year is judged by the whole record, as in `THAW`, so earlier lifts, retirements, heave and remembered thaw still apply to it.
- But a mark that was reached in any year is `reached`, with the first year of all. Thaw that only may have got to it before that year is left out, like any other earlier warning.
- And `not-approaching` becomes `unknown`, with no ending, if a side's line or a sensor's shrinks in the earlier years and no kept summer counts for that side, even if that's because its pocket froze. A kept summer that's only in a sensor's line doesn't count.
- An `INSTALL` that describes a string differently drops its retirements, lifts and probes, and keeps its marks. One that repeats the description changes nothing.
- Every researcher may do everything, and all loggers share one key.
- There's room for 10,000 strings, each with 1,000 marks, 1,000 retirements and 1,000 probes. Readings are kept for good, and only the disk limits them.
