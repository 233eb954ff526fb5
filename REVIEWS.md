# Reviews
Bugs 1, 2 and 3 below have since been fixed, and so have items 2, 4 and 10, and the first half of item 7.

## 2027-01-09, of commit 2930986
I ran the built server, and found two bugs, both answers that wrongly reassure.

Unless a case says otherwise, the string is installed on 2020-01-01, freezes at 0, and has a reading at midnight on every day of the years named. "Top 2" means that the top sensor reads 2 in July and August, and -10 in other months. Other values hold all year.

### Bug 1. `WINTERS` says `frozen-through` after a pocket's sensor died thawed
Sensors are at 0, 1, 2, 3 and 4 m, for 2020 to 2023. The top one always reads -10, and 4 m reads -5. Both 1 m and 3 m read 1 in 2021, and -1 in the other years. 2 m, in the middle of the pocket, reads -1 in 2020, 2 from January 1 to May 31 of 2021, and `-` from then on. `WINTERS` gives:

    2020 frozen-through 0.000 4.000
    2021 unfrozen 0.909 3.167 last-froze 2020
    2022 frozen-through 0.000 4.000
    2023 frozen-through 0.000 4.000

**2022 and 2023 should be `unsure`.** The sensor at 2 m was in an `unfrozen` pocket, last read 2 °C, and was never seen to freeze. NOTES.md says that "if a pocket's sensor dies, no later winter is `frozen-through`", and README.md called that proved. If the sensor dies a month later, on July 1, both years are `unsure`.

If 1 m and 3 m read 1 again in 2023, that year's pocket also says `last-froze 2022`, where NOTES.md gives `last-froze 2020`.

### Bug 2. A mark is `not-approaching` while the only pocket closes on it
Sensors are at every meter from 0 to 6, for 2020 to 2025, and the mark is `tusk 2.1 2.2`. It's top 2, 1 m and 2 m read -8, and 6 m reads -4. By the year, 4 m reads -9, -9, -8, -7, -6, -5, and 5 m reads 1, 1, 2, 3, 4, 5. 3 m reads 2 in 2020, as it might just after drilling, and -4 from then on.

From 2021 there's one pocket, and `WINTERS` shows its top rising every year: 4.900, 4.800, 4.700, 4.600, 4.500. `FORECAST` gives `tusk 2.100 2.200 not-approaching`.

**It should be `unknown`, with a `pocket-reaches`,** by rule 8: that pocket was the nearest, and was measured closing, for five summers running. `FORECAST … since 2021` gives `unknown pocket-reaches 2048`. If 3 m reads -4 in 2020 too, plain `FORECAST` gives `unknown pocket-reaches 2053`. So an extra pocket beside the mark, five years ago, makes it look safer. The reply does fit NOTES.md's rule of one line through a side's distances, so that rule and rule 8 disagree here.

### For the owner to decide
These follow README.md or NOTES.md, or aren't ruled out by them, but could hurt. I saw each one. Sensors are at 0, 1, 2 and 3 m, for 2020 to 2025, unless it says otherwise.

1. **A dead sensor between the summer's thaw and a pocket joins the two, with no `rough`.** It's top 2, 3, 4, 5, 6, 7. 1 m reads `-`, -7, -6, -5, -4, -3, 2 m reads 2, and 3 m reads -2. `THAW` gives an exact `2020 2.500`, and then 0.300 to 0.700. `FORECAST` gives `trend -0.2286 6`, and `calf 2.8 2.9` is `not-approaching`. With -8 at 1 m in 2020, they're `0.200`, `trend 0.1000 6` and `expected 2046`. NOTES.md says that "a dead sensor elsewhere" doesn't make a depth rough. Should rule 9 cover this one?
2. **A dead top sensor raises no doubt.** For 2020 to 2026, it's top 2 until 2022, and then `-`. 1 m reads -8, -8, -8, -4, -2, -1, -0.2, and the others -12. `tusk 0.5 0.6` is `not-approaching`, though nothing has measured the thaw for four summers. A gap warns only if a sensor beside it thawed.
3. **`since` drops a closing pocket whenever the mark gets years.** Sensors are at 0 to 4 m, for 2018 to 2025. It's top 2 in 2018, and 0.05 more each year. 1 m reads -8, and 4 m reads -4. 2 m reads -8, -7, -6, -5 and then stays at -5. 3 m reads 2, 3, 4, 5 and then `-`. `tusk 2.1 2.2` ends in `or-sooner pocket-reaches 2024`, but since 2022 it's a bare `expected 2546 earliest 2546`. README.md says that `since` won't dismiss a closing pocket unmeasured, but that only guards `not-approaching`.
4. **A pocket behind a steady one isn't followed.** In bug 2, let 3 m read 2 in every year. The tusk is `not-approaching` while the deeper pocket rises 10 cm a year, which rule 8 as written rules out.
5. **`FORECAST … probes` ignores the sensors' exact depths once its own trend deepens.** Probes are 0.15, 0.16 and 0.17 on September 1 of 2020 to 2022, and the sensors give 0.2, 0.2, 0.2, 0.4, 0.6, 0.9. `tusk 0.95 1` gets `expected 2100 earliest 2100`, with no `or-sooner`. Plain `FORECAST` says 2027.
6. **A forecast doesn't show that it's stale.** A string with readings only for 2010 to 2012 says `expected 2014 earliest 2014` today, or `not-approaching` if its trend was flat.
7. **Thaw that a winter may not have undone is forgotten in two more ways.** A pocket with one sensor, which reads 2 until it dies on June 1, gives one `unsure` winter and then `frozen-through`. And a sensor that thaws every summer, and sits at -0.05 all through a winter, is `frozen-through` if the logger missed the summer before.
8. **Retiring a heaved top sensor can clear `heaved`.** With sensors at 0, 0.2, 1 and 2 m, and `2022 lifted 0.100`, `RETIRE` of sensor 1 from 2022-01-01 leaves the same depths in `THAW`, with no warning.
9. **`RETIRE string sensor -` undoes all of that sensor's retirements,** and not just the last. Neither README.md nor NOTES.md says so.

### What else I tried, and found right
- Odd numbers, times, names and line endings, years 0 and 9999, a leap second, and repeats and conflicts within a batch.
- Empty, short and overlong signatures, and keys in hex and base64.
- Eight loggers and four researchers at once, and then `kill -9`. All 76,800 acknowledged readings and 800 marks were kept.
- A second server on the same data, data reached through a link, and each data file cut in half. The server either refused to start or gave the same answers.
- A century of daily readings from 64 sensors, with 1,000 each of marks, retirements and probes. No report took over 2.1 s, and a batch was acknowledged at once during eight forecasts.
- Pauses of 6 and 7 days, one over New Year, and heave with a `LIFT` and its undoing.

## 2027-01-09, a second review, of commit 0ca94d7
I ran the built server, and looked where the first review didn't. I found three more bugs, of which the last is small. The numbers go on from above, and so do the defaults and "top 2".

### Bug 3. An 11-day outage in summer hides a pocket that `WINTERS` shows closing on a mark
Sensors are at every meter from 0 to 5, for 2020 to 2025, and the mark is `tusk 2.5 2.6`. It's top 2, 1 m and 2 m read -8, and 5 m reads -4. By the year, 3 m reads -9, -9, -9, -7, -5, -3, and 4 m reads 1, 1, 1, 3, 5, 7. From 2023 on, 4 m gives `-` on November 1 to 11.

There's only one pocket, and `WINTERS` puts its top at 3.900, 3.900, 3.900, 3.700, 3.500 and 3.300. `FORECAST` gives `tusk 2.500 2.600 not-approaching`.

**It shouldn't be `not-approaching`,** by rule 8: the server itself measures the pocket rising 20 cm a year, and 70 cm from the mark. Without the outages, the reply is `unknown pocket-reaches 2032`.

It also happens when every summer has the outage. Let 3 m read -9, -8, -7, -6, -5, -4, and 4 m read 1, 2, 3, 4, 5, 6, so that the pocket rises 10 cm a year:

| 4 m is silent | The tusk |
|-|-|
| November 1 to 10 of every year | `unknown pocket-reaches 2033` |
| November 1 to 11 of every year but 2020 | `unknown pocket-reaches unknown` |
| November 1 to 11 of every year | `not-approaching` |

So losing the last good summer makes the mark look safe. If it's top 2 in 2020 and 0.1 more each year, the last row is a bare `expected 2323 earliest 2323`, where the first ends in `or-sooner pocket-reaches 2033`. As in bug 2, these replies fit NOTES.md's rule for which summers count, so that rule and rule 8 disagree.

### Bug 4. With four readings a day, `HEAVE` misses a lift that's over its `steady within`
Sensors are at 0, 0.2 and 1 m, for 2020 and 2021, with readings at 00, 06, 12 and 18 h. 1 m always reads -5. The other two read -10, except on every day of July and August:

| Sensor | 00 h | 06 h | 12 h | 18 h |
|-|-|-|-|-|
| top, both years | 12.071 | 17.727 | 7.929 | 2.273 |
| 0.2 m, 2020 | 8.510 | 10.250 | 11.490 | 9.750 |
| 0.2 m, 2021 | 8.019 | 12.177 | 11.981 | 7.823 |

That's ideal soil with no noise, in which the string rose **0.080 m** between the summers. At z meters down and hour h, it's `10 + 8 exp(-z/0.12) cos(2π(h - 5)/24 - z/0.12)`, and z is 0 in the air. `HEAVE` gives `2021 steady within 0.050`, and `THAW` has no `heaved`.

**It should be `lifted`, or a limit of at least 0.080.** README.md says that `steady within` is the largest lift that would go unseen, and NOTES.md says that 4 readings a day are enough. Hourly readings of the same soil give `lifted 0.080` and `heaved`.

It errs the other way too. With sensors at 0 and 0.1 m, `h` in place of `h - 5`, and no lift at all, moving the four readings three hours later in 2021 gives `lifted 0.057`.

### Bug 5. `PAUSES` counts days on which the sensor was out of the ground
Sensors are at 0.05 and 1 m, for 2020 and 2021. Both read -5, except that the top one reads 0 from 2020-12-29 to 2021-01-20. After `LIFT … 2021 0.1`, `PAUSES … 2020` gives `0.050 2020-12-29 2021-01-20 23 frozen frozen`.

**There should be no pause.** By NOTES.md the sensor isn't working in 2021, which leaves 3 days. `LAYERS` and `PAUSES … 2021` both leave it out.

### More for the owner to decide
I saw each of these. They follow README.md or NOTES.md, or aren't ruled out by them, but could hurt.

10. **Entering a lift of 1 cm can make a mark look safe.** It's top 2, 2, 2, 3, 4, 5. 1 m reads -8, -8, -8, -7, -6, -5, and the others -12. `tusk 1.5 1.6` is `expected 2042 earliest 2041`. After `LIFT … 2023 0.01` it's `not-approaching`, since the top sensor is now in the air, and the three warming years become `>=0.000`. This is item 2 with no sensor broken, and README.md tells researchers to send that `LIFT`. A slip such as `LIFT … 2023 10`, which lifts the whole string out, is accepted too. It gives the same reply, and those years vanish from `THAW` and `WINTERS`.
11. **A lift that's measured late can reverse the trend, with no warning.** Sensors are at 0.3, 1 and 2 m, for 2015 to 2025. Thaw goes to 0.6 m, and 1 cm more each year. The string rises 0.2 m in 2016, which `HEAVE` can't see. After `LIFT … 2023 0.2`, it's `trend -0.0027 11`, and `tusk 0.9 1` is `not-approaching`. With the lift dated 2016, it's `expected 2045`. Should a trend that spans a lift say so?
12. **One stray reading makes a winter `frozen-through`.** Sensors are at 0, 1 and 2 m, for 2020 to 2022, and read -10, 2 and -2. 1 m reads -0.5 once, on 2021-03-01. 2021 is `frozen-through`, and the pocket goes from `never-seen-frozen` to `last-froze 2021`. A false alarm would send a researcher to `RETIRE`, but nothing points to this reading.
13. **A winter is `frozen-through` though it had a pocket on every day.** For 2020 and 2021, the top reads -10, and 3 m reads -2. 1 m reads 2, but -1 in May and June. 2 m reads 2, but -1 in January and February. Each sensor froze, but never both at once.
14. **One pocket hides the doubt about another.** Sensors are at 0 to 4 m, for 2020 to 2022, and read -10, 2, -2, 2 and -2. 3 m gives `-` on March 1 to 11 of 2021. `WINTERS` lists two pockets in 2020 and 2022, but only the upper one in 2021, with no `unsure`, as if the lower had frozen. NOTES.md says that a winter is `unsure` if an unwatched sensor never froze.
15. **A large lift loses its `>=` if the two sensors differ by 1%.** In bug 4's soil, with hourly readings, let the 0.2 m sensor's wave be 1% too small. Lifts of 0.3, 0.5 and 1 m all give `lifted 0.199`.
16. **A lift is missed for good if a sensor of the pair dies in the same year.** In that soil, with hourly readings at 0, 0.1 and 0.2 m, the string rises 0.08 m in 2022, and the middle sensor dies. `HEAVE` gives a new `baseline` and then `steady within 0.050`, and nothing is `heaved`. The other two sensors worked throughout.
17. **`LAYERS` can show a mark thawed while `FORECAST` calls it `not-approaching`.** It's top 2, and the others read -8, -2 and -8, but 1 m gives `-` on 2023-07-09. That day has `thawed 0.000 1.000`, with no sign that it was found across a silent sensor, though every year's thaw is 0.200. `tusk 0.5 0.6` is `not-approaching`. README.md names this gap. Should rule 9 cover `LAYERS`?

### What else I tried, and found right
- An upgrade, after `kill -9`, from the build before probes (d61b7f0), with 600,000 readings. All were kept, and the reports were the same. The old build refused data that had a probe.
- Writes that fail, by a limit on file size. Batches got `down`, and were accepted again once the limit was lifted. Neither that nor `SIGTERM` during batches lost an acknowledged reading.
- The data folder removed or replaced while in use, which gave `down`. A flipped bit in each data file, and a missing table, gave the same answers, `down` or a refusal to start.
- Full datagrams with a new day on every line, empty and oversized ones, and IPv6. Over IPv6, a batch of more than 65,507 bytes is dropped with no reply, though the datagram could hold 20 more.
- A write cut off in mid-line, which isn't run. Values at the ends of 64 bits, time zones at the ends of the calendar, and names that begin with another string's name.
