# Notes

## Open questions about the spec
- **How is frost heave to be seen?** The spec names no instrument but thermometers. The server infers heave from the daily temperature wave, and only warns. Depths change when a researcher enters a measured lift.
- **What does "exposed" mean?** It's taken to mean that thaw touches the marked layer. Erosion and a sinking surface aren't modeled.
- **Are the thresholds right for this station?** The spec gives none. A "long pause" is 7 days within 0.1 °C of freezing, winter is January to June, and a sensor that's silent for over 10 days has missed its season.

## Rules that must always hold
1. A thawed pocket under frozen ground is always listed as a layer of its own, however thin it is.
2. Thaw below the deepest working sensor is only ever given as a minimum.
3. The listed layers cover the measured depth, with no gaps and no overlaps.
4. A reading that was acknowledged is never lost or changed, and batches that come late or twice give the same answers.
5. I'm never told that the ground froze through in a winter when a sensor stayed thawed.
6. I'm never told that a marked layer has years left when thaw has already reached it.
7. Nobody adds readings without the loggers' key, or reads or changes anything without a researcher's token.
