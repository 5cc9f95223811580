# Notes

## Open questions
- **Is ground a power supply?** Only if the designer lists it as one. A design that does has a short from a rail to ground refused too.
- **Should other faults keep a unit from being ready?** The spec names only joined supplies, and prototypes are often rewired on purpose. So other accidental joins and missing ones are reported, and don't stop the mark.
- **What is meant for a pin that's in no net?** It's taken to be meant to join nothing, so any join to it is accidental.
- **May a design change once units are built?** Its nets and supplies may. Its boards and first cables may not, since they say what was built. A new board revision is a new design.

## Rules that must always hold
1. Every pin belongs to exactly one connected group in each unit.
2. Two pins are shown as joined exactly when some path of tracks, wires and cables joins them. So a cut separates two pins only when no other path joins them.
3. A unit is never ready while two different power supplies are connected, and the refusal shows a path that's really there.
4. Every accidental join and every missing one is reported, and a unit that's wired as intended has none.
5. A pair of pins is listed for two units exactly when a meter would beep on one unit and not on the other.
6. A logged change is never lost, altered or applied twice, and affects only its own unit.
