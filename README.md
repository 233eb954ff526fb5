# How Deep the Thaw Went
This server tells a permafrost station how soon thaw could reach a buried layer, such as one that holds mammoth remains.

Its readings come from *strings* of thermometers in boreholes, whose loggers send them in batches over UDP. Researchers connect over TCP to describe each string, mark the layers that matter, and add depths that they found with a probe rod. They can then ask for the frozen and thawed layers, each year's thaw depth, ground that no longer freezes through in winter, pauses near freezing, frost heave, and a forecast for each mark. Read [Known limits](#known-limits) before you rely on one.

## A first forecast
Build the server with `stet build`. Then run these steps in one bash session, from the project's folder. They need `openssl`.

First start the server on an empty folder. `ask` sends a researcher's request, and `report` sends a logger's batch.

```bash
export TOKENS=ann:a-long-random-token LOGGER_KEY=another-long-random-secret
tmp/main --listen 127.0.0.1:7400 --collect 127.0.0.1:7401 --data "$(mktemp -d)" &
sleep 1
exec 3<>/dev/tcp/127.0.0.1/7400 4<>/dev/udp/127.0.0.1/7401

ask() {
  echo "$1" >&3
  read -r status rest <&3
  echo "$status $rest"
  if [ "$status" = OK ]; then head -n "$rest" <&3; fi
}

report() {
  body="BATCH yana"$'\n'"$1"
  signature=$(printf %s "$body" | openssl dgst -sha256 -hmac "$LOGGER_KEY" -r | cut -c 1-64)
  env printf %s "$signature $body" >&4  # bash's own printf would send each line separately.
  head -n 1 <&4 | cut -c 66-
}
```

Sign in, and install a string that freezes at 0 °C and has sensors at 0, 1 and 2 m. Then send one winter reading, and ask for its layers.

```bash
ask 'AUTH a-long-random-token'
ask 'INSTALL yana 2023-01-01 0 0 1 2'
report '2023-01-15T00:00:00Z -3 1 -1'
ask 'LAYERS yana'
```

The last reply shows a *pocket*, which is thawed ground under frozen ground.

```
OK 4
at 2023-01-15T00:00:00Z
frozen 0.000 0.750
pocket 0.750 1.500
frozen 1.500 2.000
```

A forecast needs three whole summers. Send three readings a month from July to December, a degree warmer below the surface in each year, and ask how deep the thaw went.

```bash
for i in 0 1 2; do
  report "$(printf "$((2023 + i))-%sT00:00:00Z 9 $((1 + i)) $((i - 9))\n" {07..12}-{01,11,21})"
done
ask 'THAW yana'
```

```
OK 3
2023 1.100
2024 1.200
2025 1.300
```

Mark a tusk that lies between 1.8 and 1.9 m, ask for its forecast, and stop the server.

```bash
ask 'MARK yana tusk 1.8 1.9'
ask 'FORECAST yana'
kill %%
```

The thaw is deepening by 0.1 m a year, going by three years, so it's expected at the tusk in 2030.

```
OK 2
trend 0.1000 3
tusk 1.800 1.900 expected 2030 earliest 2030
```

For real use, give `--data` a folder that you'll keep, and choose secrets of your own with at least 16 random bytes each. `TOKENS` takes several researchers, as in `ann:token,bo:token`. Nothing is encrypted, so reach the TCP port only through a trusted network or a tunnel.

## Units and words
Depths are in meters and temperatures in °C, with up to three decimals. Times are RFC 3339 in whole seconds, and dates are in UTC. A name has 1 to 32 of `a-z`, `0-9` and `-`. A depth that begins with `>=` is always a minimum.

A *season* is a winter, from January to June, or a summer, from July to December. A sensor is *watched* in a season if it was never silent for over 10 days, counting both ends. It's *dead* if it's in the ground and never worked while another did, even if that's because it was retired.

This page says what each answer means, and NOTES.md has the finer rules by which it's worked out.

## For loggers (UDP)
A datagram in either direction is 64 hex digits, a space and a body. The digits, in either case, are the body's HMAC-SHA-256 under LOGGER_KEY. Anything else gets no reply. A batch's body is `BATCH string`, and then a line for each reading, if it has any. A reading is its time, and a temperature or `-` for each sensor from the top down.

Batches may come late, twice or in any order. One may fill a datagram, but under 1,200 bytes is safer on a poor link.

The reply `ACK id n` means that the whole batch is on disk, and that n of its readings were new. `id` is the first 16 digits of the batch's signature, in lower case. After `ERR id down`, or no reply, send the batch again later. After `ERR id word line`, nothing was stored, because of that line of the body, counting from 1.

| Word | What's wrong with the line |
|-|-|
| `bad` | It's malformed. |
| `missing` | There's no such string. |
| `sensors` | The reading doesn't have one value for each sensor. |
| `early` | It's from before the string was installed, as when a logger's clock was reset. |
| `future` | It's over a day ahead of the server's clock. |
| `conflict` | There's already a different reading for that time. |

## For researchers (TCP)
Send `AUTH token`, and then a request on each line. The reply is `OK n` and n lines, or `ERR` and one of the words under [Errors](#errors).

### Writing
Every write is safe to repeat.

| Request | What it does |
|-|-|
| `INSTALL string date freezing-point depth…` | Describes a string of 2 to 64 sensors, at least 1 cm apart. It can be replaced until it has a reading. |
| `RETIRE string sensor first-date [last-date]` | Disbelieves a sensor on those days, or from then on. The top sensor is 1. |
| `LIFT string year meters` | Says how far the string has risen since its installation, and corrects depths from that year on. |
| `MARK string label top bottom` | Marks a buried layer. |
| `PROBE string date depth` | Records how far below the surface a rod met frost, on a date in July to December. `>=depth` says that the rod ran out first. Another on that date replaces it. |

To undo, send `RETIRE string sensor -`, `LIFT string year -`, `MARK string label -` or `PROBE string date -`.

### Reading
| Request | What it lists |
|-|-|
| `STRINGS` | Each string, and the time of its latest reading. |
| `DESCRIBE string` | Its installation, sensors, retirements, lifts and probes. |
| `READINGS string time` | Up to 1,000 readings from that time on, as they were sent. |
| `LAYERS string [time]` | The time of the latest reading by then, and its layers. Each is `frozen`, `thawed` or a `pocket`, with a top and a bottom. |
| `PAUSES string year` | Each pause near freezing that touches the year. `0.500 2025-10-03 2025-11-20 49 thawed frozen` gives its depth, its first and last days, their count, and the ground's state before and after. |
| `THAW string` | How deep each summer's thaw went. |
| `WINTERS string` | Whether the ground froze through in each winter. |
| `HEAVE string` | Whether frost seems to have pushed the string up, year by year. |
| `FORECAST string [probes] [since year]` | The trend of the thaw depths, and how soon thaw could reach each mark. |

### Thaw depths
| A line of `THAW` | What it means |
|-|-|
| `2025 1.240` | The depth is *exact*, because the sensors on both sides of it were watched. |
| `2025 >=1.000` | Thaw went at least this deep. It's the depth of the last sensor that thaw reached from the top, or zero if there's none. |
| `2025 0.500 rough 0.000 2.000` | The depth is exact, but was found across a dead sensor, between the working ones at those two depths. |
| `2025 1.240 probed 0.950` | The year has probes, and this is the deepest. It's written `>=0.950` if it isn't exact. |
| `2023 unknown probed >=0.950` | The year has probes, but no sensor worked that summer. |

A probe is exact only if the rod met frost from August 15 to September 30, no shallower than the last sensor that thaw reached from the top, and no deeper than the deepest that worked that summer. Any other is a minimum. Probes count only in `THAW` and `FORECAST`.

### Winters
| A line of `WINTERS` | What it means |
|-|-|
| `2024 frozen-through 0.000 5.000` | Every working sensor froze, and so did every sensor that had thawed. The depths are those that were measured. |
| `2025 unfrozen 1.100 1.600 last-froze 2024` | A watched sensor never froze. There's a line for each pocket that lasted all winter, which ends in the last winter in which it froze, or in `never-seen-frozen`. |
| `2024 unsure 0.000 5.000` | The readings show neither. |

### Heave
`HEAVE` compares the daily wave of temperature at the top working sensor with that at a lower one.

| A line of `HEAVE` | What it means |
|-|-|
| `2020 baseline` | Later years are compared with this one. |
| `2021 steady within 0.050` | No lift was seen, but one of up to this height would go unseen. |
| `2022 lifted 0.100` | The string seems to have risen about this far since the baseline. It may be a minimum, as in `lifted >=0.200`. |
| `2023 unknown` | The year had no clear wave. |

From a `lifted` year on, the lines of `THAW` and `WINTERS` and the sensors' trend end in `heaved`. Their depths are then probably too large, so measure the string and send `LIFT`.

### Forecasts
The first line is the trend. `trend 0.0210 12` says that thaw is deepening by 0.021 m a year, going by 12 exact depths. It adds `rough` if any of them was, and is `trend unknown` if there are fewer than three.

Each other line has a mark's label and depths, and then one of these outlooks.

| Outlook | What it means |
|-|-|
| `reached 2024` | A summer's thaw, a pocket or a probe first got to the mark in that year. |
| `expected 2061 earliest 2055` | The trend gets to the mark in 2061. A summer as far beyond the trend as the worst so far would get there in 2055. |
| `not-approaching` | The trend isn't deepening, and nothing casts doubt on that. |
| `unknown` | There's no trend, or it isn't deepening but something casts doubt on that. |

An outlook with years may end in any of these warnings, and `unknown` in either of the last two.

| Warning | What it means |
|-|-|
| `or-sooner` | Even the earliest year may be too late. Thaw has outrun the measurements, or may have gone where no sensor could see it, or a pocket may get there first. |
| `pocket-reaches 2040` | A pocket is closing on the mark from above or below, and this is the soonest year in which one would arrive. |
| `pocket-reaches unknown` | No pocket has a year, but one on some side was measured in only one or two summers. |

**A shallower probe doesn't undo `reached`,** even in the same year. If a probe or a sensor was wrong, remove the probe or `RETIRE` the sensor.

Plain `FORECAST` fits its trend to the sensors' depths, and a probe can only make a mark look less safe there. With `probes`, the trend is fitted to the exact probed depths instead, and is never `rough` or `heaved`. The two are kept apart because sensors can read deeper than a rod, so a mix could make deepening thaw look like retreat.

With `since`, the forecast is made from that year and the later ones, each as `THAW` shows it. The earlier years' depths, probes, pockets and warnings are left out, with two exceptions:
- A mark that was reached in any year is still `reached`, with the first year of all.
- If a pocket was closing on a mark in the earlier years, and no kept summer watched the nearest one on that side, `not-approaching` becomes `unknown`. Any other outlook loses that pocket's warning.

### Errors
| Word | What it means |
|-|-|
| `args` | The request has too few or too many words, or a form that its command doesn't take. |
| `bad` | An argument is malformed or out of range. |
| `spacing` | The sensors are too few, too many, too close together or out of order. |
| `missing` | There's no such string. |
| `exists` | The string has readings, so it can't be installed again. |
| `empty` | The string has no reading, or none by the time that was given. |
| `full` | There's no room for another string, mark, retirement or probe. |

After any of these others, the server hangs up.

| Word | What it means |
|-|-|
| `unknown` | The line isn't a command. |
| `denied` | The first line wasn't `AUTH` and a researcher's token. |
| `busy` | The server has too many connections, or too many wrong tokens have come from your address. Try again later. |
| `long` | The line was over 4,096 bytes. |
| `down` | The store failed, and a write may or may not have been saved. Send it again later. |

## Known limits
**These can make a forecast look safer than the ground is.**
- A dead sensor between the summer's thaw and a pocket joins the two. That year's depth is then too large, with no `rough`, and an early one can flatten or reverse the trend.
- `since` drops the warning of a pocket that was closing in the earlier years whenever the mark gets years, even if nothing has measured that pocket again.
- Once its own trend deepens, `FORECAST string probes` ignores the sensors' exact depths. It can give a far later year than plain `FORECAST`, with no `or-sooner`, so read both.
- A forecast doesn't show that it's stale. A string whose readings stopped long ago can still be `not-approaching`, or `expected` in a year that has passed. `STRINGS` gives the latest reading's time.
- A `LIFT` that's dated later than the string really rose can reverse the trend, with no warning.
- A closing pocket can be missed if it's unwatched or behind a nearer one, unless it has held one sensor for three summers. Even then, that sensor's earlier summers can outweigh the recent ones, though `since` can leave those out.

**Heave can be missed or misjudged, and only measuring the string settles it.**
- A lift of up to `steady within` goes unseen. That's the soil above the upper sensor, plus a quarter of that between the two, so it's 0.313 m for sensors at 0.25 and 0.5 m.
- That limit supposes that the readings catch each day's peak and trough. With only four a day, a larger lift can be missed, or one made up.
- Retiring a heaved top sensor can clear `heaved`, though the depths are as wrong as before.
- A lift stops growing once the lower sensor is out of the ground too, so the real one may be far larger. It's then written with `>=`, but loses even that if the two sensors' waves differ by 1%.
- A lift is missed for good if either sensor of the pair dies in the same year, because that starts a new baseline.

**A winter can look more frozen than it was.**
- One stray cold reading can make a winter `frozen-through`, and nothing points to that reading.
- A winter is `frozen-through` if each sensor froze at some time, even if there was a pocket on every day.
- A winter that lists one pocket is never also `unsure`. So a second pocket whose sensor wasn't watched drops out, as if it had frozen.
- A sensor that thaws every summer, and then sits just under freezing all winter, counts as frozen if the logger missed the summer before.

**There are three smaller limits.**
- A pause that runs over New Year counts the days on which a `LIFT` has its sensor out of the ground.
- `RETIRE string sensor -` undoes all of that sensor's retirements, and not just the last.
- `LAYERS` doesn't say when it found a boundary across a silent sensor. So it can show a mark thawed on a day of a short outage, while `FORECAST` believes that sensor's other readings and says `not-approaching`.

## What's proved
Each rule below is proved of one step, for every input on which that step returns. The code that joins the steps is only tested. The proofs trust the libraries for storage, signatures and tokens. This is a summary, and `stet prove --list-claims` prints every claim.

**Layers and thaw depths**
- A reading's layers come from every working sensor and no other, and run from the top one to the deepest with no gap or overlap. A thawed layer under a frozen one is always a separate pocket.
- Thaw that reaches the deepest working sensor is only ever a minimum, and so is a probe below that sensor.
- A year's depth is exact, a minimum or `rough`, and its probed depth exact or a minimum, just when [Thaw depths](#thaw-depths) says so.

**Winters**
- A winter is `unfrozen` exactly when a watched sensor never froze, and every such sensor is in a listed pocket.
- A winter is never `frozen-through` while a sensor stayed thawed in it. Nor is it while a buried sensor that stayed thawed in an earlier winter hasn't been seen to freeze.

**Forecasts**
- A mark is `reached` exactly when a year's thaw, a pocket or a probe got to it. It has the first such year, with any `probes` or `since`.
- The trend is the least-squares line through all the exact depths of its own kind, and has no depth from before `since`. A mark that isn't reached gets years just when that line deepens, and they're the first that NOTES.md's rules allow.
- A mark that's in doubt by NOTES.md's rules is never `not-approaching`, and any years that it gets have `or-sooner`. That includes every mark below the deepest working sensor, if that sensor thawed in a season that the forecast keeps.
- A mark is never `not-approaching` while a line of distances to a pocket shrinks in the kept years, and `pocket-reaches` gives the soonest line's year. Finding the pockets and those distances is only tested.
- Probes never make a mark look safer in plain `FORECAST`, with or without `since`. For years that have a probe and no readings, that's only tested.

**Storage and access**
- A batch is acknowledged only after the store has confirmed a change. Adding a batch stores each of its readings as it was parsed, and no request or batch alters or removes a stored reading.
- A batch is stored or answered only after its signature is verified. Whoever has the loggers' key can learn from refusals which strings and readings exist.
- A request is run only after its connection's token is accepted. Until then the client gets only fixed refusals, though nothing is proved of their timing.
- No other code reads or changes the tables through the database. A direct call of the library's `Store` port isn't ruled out.

One more rule is checked on every change as the server runs: a string with readings is never removed, and keeps its installation date, freezing point and depths.

## What's only tested
- **The code between the proved steps** parses requests, finds the stored days and years, carries remembered thaw through them, and writes the replies. On generated ground, `LAYERS`, `THAW`, `WINTERS` and both forecasts are compared with slow, plain models in src/models/. Some of a forecast, such as that `heaved` years count, is tested only on examples.
- **False comfort** is searched for on generated ground too. No mark may look safe in plain `FORECAST` if it's between a dead sensor's neighbors and either of them thawed, if a pocket grows around one sensor every summer, or if the sensors that could see the thaw are lost. Nor may one that a reading shows thawed, unless that reading lacks a sensor only briefly, or `since` leaves it out.
- **Storage** is tested with simulated crashes, disk faults and races. A valid batch is acknowledged and then kept, the order of batches doesn't matter, and a write is safe to repeat.
- **Pauses and heave** have no proofs. Heave's limits are tested in ideal soil, read at the wave's very peak and trough.
- **Everything else** is only tested too, such as most of the quotas, where between its sensors a winter's pocket ends, and that nothing panics.

Thaw depths, winters and heave are also compared with simulated soil, but never yet with a real borehole.

## Changing it
AGENTS.md says where the code and the tests are. A change has to pass `stet prove --thorough` and `stet test --thorough --scripts`.
