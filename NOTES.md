# Notes

## Open questions about the spec
- **Should a mark with pockets on both sides get a year for each?** `pocket-reaches` follows only the nearest, so one that keeps its distance hides one that closes from the other side. To keep rule 8, such a mark is `unknown` where it would be `not-approaching`. It gets no `pocket-reaches`, and a forecast with years gets no `or-sooner`.

## Rules that must always hold
1. A thawed pocket under frozen ground is always listed as a layer of its own, however thin it is.
2. Thaw below the deepest working sensor is only ever given as a minimum.
3. The listed layers cover the measured depth, with no gaps and no overlaps.
4. A reading that was acknowledged is never lost or changed, and batches that come late or twice give the same answers.
5. I'm never told that the ground froze through in a winter when a sensor stayed thawed.
6. I'm never told that a marked layer has years left when thaw has already reached it.
7. Nobody adds readings without the loggers' key, or reads or changes anything without a researcher's token.
8. A marked layer is never `not-approaching` while the measured trend of a pocket closes on it.
9. A thaw depth found across a sensor that didn't work always says so.

## Other rules
- A sensor isn't working if it gave no value, gave one outside -80 to 70 °C, is retired, or has been lifted out of the ground. One that's stuck or drifting is believed until it's retired.
- The measured depth runs from the top working sensor to the deepest. With one sensor it's a layer of no thickness, and with none there are no layers.
- A boundary is interpolated in a straight line between the nearest working sensors, to the millimeter, and is never on a sensor. A pocket that lies wholly between two sensors can't be seen.
- Ground at exactly its freezing point counts as frozen, unless its thaw is remembered.
- A sensor that was over 0.1 °C above freezing counts as thawed on the days that follow, until it's over 0.1 °C below freezing or is silent for over 10 days. This goes by whole days, so a reading isn't judged by those earlier on its own day, and a day with both clear thaw and clear frost leaves no thaw to remember.
- So after a silence of over 10 days, `LAYERS` shows ground in the pause near freezing as frozen, while `WINTERS` stays `unsure`.
- Winter is January to June, and summer is July to December. A sensor was watched if it had no silence of over 10 days in the season, counting both ends.
- A year's thaw depth comes from each sensor's warmest reading of the summer, and ends above the first sensor that never thawed. Thaw at the top sensor is taken to reach the surface. If the top sensor never thawed, the answer is `>=0.000`.
- A sensor is dead in a season if it's in the ground and never worked while another did, even if that's because it was retired. An exact thaw depth is `rough` if a dead sensor lies between the two that it comes from, and keeps its place in the trend. A dead sensor elsewhere doesn't make it so, and a minimum is never `rough`.
- A sensor *had thawed* before a winter if it thawed in the summer before. So had one that was once in an `unfrozen` pocket, or that's still working and was once over 0.1 °C above freezing, until a later season has it over 0.1 °C below freezing.
- A winter is `unsure` if an unwatched sensor never froze, or if one that had thawed wasn't seen over 0.1 °C below freezing. So if a pocket's sensor dies, no later winter is `frozen-through`.
- A pocket `last-froze` in the latest winter in which no other pocket overlapped it, and its sensors froze. Those are the ones inside it now and the ones that were at its depths then. One that had thawed has to have been seen over 0.1 °C below freezing. Any other that gave no reading that winter is left out.
- A pause is 7 or more days with every reading within 0.1 °C of freezing. It may span silences of up to 2 days.
- Heave is inferred from the daily temperature wave, and only warns. Depths change when a researcher enters a measured lift, and `LAYERS` and `PAUSES` never carry the warning.
- Heave shows only once the top sensor is out of the ground. It takes 14 frost-free days in July and August with 4 readings each, and a second sensor at least 10 cm down that still feels the daily wave. A loss of over a quarter of the damping between the two is a lift. Its height counts from the baseline year, where `LIFT` counts from the installation.
- The limit in `steady within` is rounded up to the millimeter. A lift is a minimum if, to the nearest millimeter, it's the lower sensor's whole depth.
- A `LIFT` ends the `heaved` warning from its year on, and starts a new baseline. Repeating the last lift clears a false alarm.
- A marked layer is exposed, or `reached`, when thaw touches it. Erosion and a sinking surface aren't modeled.
- The trend is a least-squares line through at least 3 exact thaw depths, including `heaved` ones. `earliest` moves the line to pass through the year that was furthest beyond it. No forecast is earlier than the year after the last exact one.
- A minimum after the first exact year that's deeper than the line, or that passed every sensor, adds `or-sooner` to a forecast and turns `not-approaching` into `unknown`.
- So does a summer in which a sensor at or below the mark's top thawed, and no sensor above that one was watched and stayed frozen. Where ground under the permafrost is thawed, any long outage or unfinished summer does that.
- So does any season with thaw in or at the edge of a gap that the mark is in. There's a gap above the top working sensor, below the deepest, around a dead one, and around one that wasn't watched and was silent on a day when another worked. It runs to the nearest sensors that didn't fail in either way.
- None of those three warnings ends by itself, and a researcher can't clear one.
- A mark is also `reached` if a pocket overlapped it at a season's warmest. A `reached` line has nothing after its year.
- A mark's distance to the nearest pocket, above or below, is taken from the layers at each summer's warmest. The summer counts if the working sensors on both sides of that pocket's nearer edge were watched, so never if that edge is a minimum. If two pockets are equally near, either will do.
- With 3 or more such summers, a least-squares line through the distances that shrinks gives `pocket-reaches` and the first year, after the last of them, in which it's at or below zero. With 1 or 2, it's `pocket-reaches unknown`.
- Either ending turns `not-approaching` into `unknown`, and adds `or-sooner` to a forecast with years, unless the pocket's year is later than `expected`.
- A mark is also `unknown`, and not `not-approaching`, if the same line shrinks when it's fitted to just the pockets above the mark, or just those below. A pocket that's behind another on the same side isn't followed.
- An `INSTALL` that describes a string differently drops its retirements and lifts, and keeps its marks. One that repeats the description changes nothing.
- Every researcher may do everything, and all loggers share one key.
- There's room for 10,000 strings, each with 1,000 marks and 1,000 retirements. Readings are kept for good, and only the disk limits them.
