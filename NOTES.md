# Notes

## Open questions
- **Is 2,000 changes enough for a unit?** The spec sets no limit, but every request replays the log. At the limit a unit can't be changed or be ready again, and has to be entered afresh under a new serial. Lifting it would take a saved copy of each unit's wiring.
- **Is ground a power supply?** Only if the designer lists it as one. In a design that doesn't, a unit with 5 V wired to ground can be marked ready.
- **Should other faults keep a unit from being ready?** The spec names only joined supplies, and prototypes are often rewired on purpose. So other accidental joins and missing ones are reported, and don't stop the mark, even if a whole board is unplugged.
- **What is meant for a pin that's in no net?** It's taken to be meant to join nothing, so any join to it is accidental.
- **May a design change once units are built?** Its nets and supplies may. Its boards and first cables may not, since they say what was built. A new board revision is a new design.
- **How is a wrongly entered board or unit put right?** It can't be. A design with a mistyped track, or a unit entered under the wrong design, stays as it is and keeps its name or serial. The alternative is a way to retire one and free its name.

## Rules that must always hold
1. Every pin belongs to exactly one connected group in each unit.
2. Two pins are shown as joined exactly when some path of tracks, wires and cables joins them. So a cut separates two pins only when no other path joins them.
3. A unit is never ready while two different power supplies are connected, and the refusal shows a path that's really there.
4. Every accidental join and every missing one is reported, and a unit that's wired as intended has none.
5. A pair of pins is listed for two units exactly when a meter would beep on one unit and not on the other.
6. A logged change is never lost, altered or applied twice, and affects only its own unit.
7. Only an account's newest token works.
8. An edit never replaces nets or supplies unless it names their revision, even when edits arrive at once.
9. The pages of one comparison, read to the end, are exactly the pairs that told the two units apart at one moment.
10. No new account gets a name that another has, even when requests arrive at once.

## Other rules that a user would notice
- A change to a ready unit is accepted, even if it makes a short, since the log records what was really done. Any change ends the mark, and undoing the change doesn't bring it back.
- Changing a design's nets or supplies ends the marks of all its units. Sending the same ones again, in any order, changes nothing, so they read back in their old order.
- A refusal shows one short. If there are others, the next try shows the next.
- Only tracks, wires and cables conduct. Components don't, and a net says what should be joined without joining anything. To cut one branch of a track, enter its junction as a pin.
- A supply's own pins may be joined or apart. A net may hold two supplies' pins, but a unit that's wired that way can't be marked ready.
- A pin is in at most one net, one supply and one position of one connector. A board, a connector, a net and a supply each need a pin, and a cable can't list a conductor twice.
- A connector holds one cable. Swapping one in removes any that's in either of its connectors, at both ends.
- A wrong log entry is put right by logging its opposite. Nothing is deleted: no design, unit, change or account.
- A unit whose log is full takes no more changes. It's never ready, since a new short couldn't be logged. Marking it gets 409 `log_full`, or shows its short if it has one.
- Units of different designs are compared on the pins whose full names both have. The other pins are listed apart, though paths through them count.
- Names are compared exactly, so `gnd` isn't `GND`. Designs' names and units' serials are unique, but cables' names needn't be.
- Accounts from before names were checked keep their names and tokens, even if those names are shared or blank.
