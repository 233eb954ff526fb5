# Reviews

## 2027-01-09, of commit 2930986
I ran the built server, and found two bugs, both answers that wrongly reassure.

Unless a case says otherwise, the string is installed on 2020-01-01, freezes at 0, and has a reading at midnight on every day of the years named. "Top 2" means that the top sensor reads 2 in July and August, and -10 in other months. Other values hold all year.

### Bug 1. `WINTERS` says `frozen-through` after a pocket's sensor died thawed
Sensors are at 0, 1, 2, 3 and 4 m, for 2020 to 2023. The top one always reads -10, and 4 m reads -5. Both 1 m and 3 m read 1 in 2021, and -1 in the other years. 2 m, in the middle of the pocket, reads -1 in 2020, 2 from January 1 to May 31 of 2021, and `-` from then on. `WINTERS` gives:

    2020 frozen-through 0.000 4.000
    2021 unfrozen 0.909 3.167 last-froze 2020
    2022 frozen-through 0.000 4.000
    2023 frozen-through 0.000 4.000

**2022 and 2023 should be `unsure`.** The sensor at 2 m was in an `unfrozen` pocket, last read 2 °C, and was never seen to freeze. NOTES.md says that "if a pocket's sensor dies, no later winter is `frozen-through`", and README.md called that proved. If the sensor dies a month later, on July 1, both years are `unsure`.

If 1 m and 3 m read 1 again in 2023, that year's pocket also says `last-froze 2022`, where NOTES.md gives `last-froze 2020`.

### Bug 2. A mark is `not-approaching` while the only pocket closes on it
Sensors are at every meter from 0 to 6, for 2020 to 2025, and the mark is `tusk 2.1 2.2`. It's top 2, 1 m and 2 m read -8, and 6 m reads -4. By the year, 4 m reads -9, -9, -8, -7, -6, -5, and 5 m reads 1, 1, 2, 3, 4, 5. 3 m reads 2 in 2020, as it might just after drilling, and -4 from then on.

From 2021 there's one pocket, and `WINTERS` shows its top rising every year: 4.900, 4.800, 4.700, 4.600, 4.500. `FORECAST` gives `tusk 2.100 2.200 not-approaching`.

**It should be `unknown`, with a `pocket-reaches`,** by rule 8: that pocket was the nearest, and was measured closing, for five summers running. `FORECAST … since 2021` gives `unknown pocket-reaches 2048`. If 3 m reads -4 in 2020 too, plain `FORECAST` gives `unknown pocket-reaches 2053`. So an extra pocket beside the mark, five years ago, makes it look safer. The reply does fit NOTES.md's rule of one line through a side's distances, so that rule and rule 8 disagree here.

### For the owner to decide
These follow README.md or NOTES.md, or aren't ruled out by them, but could hurt. I saw each one. Sensors are at 0, 1, 2 and 3 m, for 2020 to 2025, unless it says otherwise.

1. **A dead sensor between the summer's thaw and a pocket joins the two, with no `rough`.** It's top 2, 3, 4, 5, 6, 7. 1 m reads `-`, -7, -6, -5, -4, -3, 2 m reads 2, and 3 m reads -2. `THAW` gives an exact `2020 2.500`, and then 0.300 to 0.700. `FORECAST` gives `trend -0.2286 6`, and `calf 2.8 2.9` is `not-approaching`. With -8 at 1 m in 2020, they're `0.200`, `trend 0.1000 6` and `expected 2046`. NOTES.md says that "a dead sensor elsewhere" doesn't make a depth rough. Should rule 9 cover this one?
2. **A dead top sensor raises no doubt.** For 2020 to 2026, it's top 2 until 2022, and then `-`. 1 m reads -8, -8, -8, -4, -2, -1, -0.2, and the others -12. `tusk 0.5 0.6` is `not-approaching`, though nothing has measured the thaw for four summers. A gap warns only if a sensor beside it thawed.
3. **`since` drops a closing pocket whenever the mark gets years.** Sensors are at 0 to 4 m, for 2018 to 2025. It's top 2 in 2018, and 0.05 more each year. 1 m reads -8, and 4 m reads -4. 2 m reads -8, -7, -6, -5 and then stays at -5. 3 m reads 2, 3, 4, 5 and then `-`. `tusk 2.1 2.2` ends in `or-sooner pocket-reaches 2024`, but since 2022 it's a bare `expected 2546 earliest 2546`. README.md says that `since` won't dismiss a closing pocket unmeasured, but that only guards `not-approaching`.
4. **A pocket behind a steady one isn't followed.** In bug 2, let 3 m read 2 in every year. The tusk is `not-approaching` while the deeper pocket rises 10 cm a year, which rule 8 as written rules out.
5. **`FORECAST … probes` ignores the sensors' exact depths once its own trend deepens.** Probes are 0.15, 0.16 and 0.17 on September 1 of 2020 to 2022, and the sensors give 0.2, 0.2, 0.2, 0.4, 0.6, 0.9. `tusk 0.95 1` gets `expected 2100 earliest 2100`, with no `or-sooner`. Plain `FORECAST` says 2027.
6. **A forecast doesn't show that it's stale.** A string with readings only for 2010 to 2012 says `expected 2014 earliest 2014` today, or `not-approaching` if its trend was flat.
7. **Thaw that a winter may not have undone is forgotten in two more ways.** A pocket with one sensor, which reads 2 until it dies on June 1, gives one `unsure` winter and then `frozen-through`. And a sensor that thaws every summer, and sits at -0.05 all through a winter, is `frozen-through` if the logger missed the summer before.
8. **Retiring a heaved top sensor can clear `heaved`.** With sensors at 0, 0.2, 1 and 2 m, and `2022 lifted 0.100`, `RETIRE` of sensor 1 from 2022-01-01 leaves the same depths in `THAW`, with no warning.
9. **`RETIRE string sensor -` undoes all of that sensor's retirements,** and not just the last. Neither README.md nor NOTES.md says so.

### What else I tried, and found right
- Odd numbers, times, names and line endings, years 0 and 9999, a leap second, and repeats and conflicts within a batch.
- Empty, short and overlong signatures, and keys in hex and base64.
- Eight loggers and four researchers at once, and then `kill -9`. All 76,800 acknowledged readings and 800 marks were kept.
- A second server on the same data, data reached through a link, and each data file cut in half. The server either refused to start or gave the same answers.
- A century of daily readings from 64 sensors, with 1,000 each of marks, retirements and probes. No report took over 2.1 s, and a batch was acknowledged at once during eight forecasts.
- Pauses of 6 and 7 days, one over New Year, and heave with a `LIFT` and its undoing.
