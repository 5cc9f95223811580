# Notes

## Open questions
None.

## Rules that must always hold
1. Every pin belongs to exactly one connected group in each unit.
2. Two pins are shown as joined exactly when some path of tracks, wires and cables joins them. So a cut separates two pins only when no other path joins them.
3. A unit is never ready while two different power supplies are connected, and the refusal shows a path that's really there.
4. Every accidental join and every missing one is reported, and a unit that's wired as intended has none.
5. A pair of pins is listed for two units exactly when a meter would beep on one unit and not on the other.
6. A logged change is never lost, altered or applied twice, and affects only its own unit.
7. Only an account's newest token works. Once a token is replaced, nothing more is saved with it, on any route or copy of the server, whenever the request began.
8. An edit never replaces nets or supplies unless it names their revision, even when edits arrive at once.
9. The pages of one comparison, read to the end, are exactly the pairs that told the two units apart at one moment.
10. No new account gets a name that another has, even when requests arrive at once.
11. A rework is logged whole, with no other entry among its steps, or not at all, even through crashes and requests at once.
12. A preview changes nothing, and shows exactly what applying at that moment would give.
13. A rework that has just been applied is `in_place`.
14. A rework is never edited or deleted, and alters no nets or supplies.
15. A move never loses or alters a log entry, and affects no other unit.
16. Every entry in a unit's log is possible on its present design, even when a move and a change arrive at once.
17. Repeating a mark that succeeded never marks the unit again, while its key is remembered.
18. No reply shows a unit as ready when it isn't, even the reply to a repeat.
19. A build from before moves never starts on a database that this build has started on.

## Other rules that a user would notice
- A change to a ready unit is accepted, even if it makes a short, since the log records what was really done. Any change ends the mark, and undoing the change doesn't bring it back.
- Changing a design's nets or supplies ends the marks of all its units. Sending the same ones again, in any order, changes nothing, so they read back in their old order.
- A design's boards and first cables never change, since they say what was built. A new board revision is a new design.
- A wrongly entered design or rework stays as it is, and keeps its name. A unit keeps its serial, but can be moved to another design.
- Moving a unit to another design ends its mark, since it was checked against the old one's wiring and supplies (rule 3). It also spoils any comparison of it that's partly read (rule 9). Both hold even if the two designs are alike, and moving it back restores neither.
- A logged cable keeps its connectors' names and its positions through a move, so it links whichever pins the new design has there.
- A mark's key is like any other, so sending it with a different request, such as a mark of another unit, gets 409 `key_reused`.
- A move's key from before an upgrade to this build gets 409 `already_done`, and the unit isn't moved again.
- A move is accepted even if the unit then has a short or other faults.
- Ground is a power supply only if the design lists it as one.
- No fault but joined supplies blocks the mark. Other accidental joins and missing ones are only reported, even if a whole board is unplugged.
- A pin that's in no net is meant to join nothing, so any join to it is accidental.
- A refusal shows one short. If there are others, the next try shows the next.
- Only tracks, wires and cables conduct. Components don't, and a net says what should be joined without joining anything. To cut one branch of a track, enter its junction as a pin.
- A supply's own pins may be joined or apart. A net may hold two supplies' pins, but a unit that's wired that way can't be marked ready.
- A pin is in at most one net, one supply and one position of one connector. A board, a connector, a net and a supply each need a pin, and a cable can't list a conductor twice.
- A connector holds one cable. Swapping one in removes any that's in either of its connectors, at both ends.
- A wrong log entry is put right by logging its opposite. Nothing is deleted: no design, unit, change, rework or account.
- A unit's log is full at 2,000 changes, and takes no more. A full unit is never ready, since a new short couldn't be logged. Marking it gets 409 `log_full`, or shows its short if it has one.
- Units of different designs are compared on the pins whose full names both have. The other pins are listed apart, though paths through them count.
- Names are compared exactly, so `gnd` isn't `GND`. Designs' names and units' serials are unique, but cables' names needn't be.
- Replacing a token waits for the writes that are being saved with it, and those stand. If a retry of one that was saved is under way then, it gets 409 `already_done` and not 401.
- An account's idempotency keys outlast its tokens.
- Accounts from before names were checked keep their names and tokens, even if those names are shared or blank.
- Account names that only look alike are allowed, such as "Tom" with a zero-width space or a Cyrillic "о" in it. "Printable" means what it does for a design's names: no control characters, line breaks or marks that change the direction of text.
- Where several of a rework's steps name one track, pair of pins or connector, the last says how it's left. If a later step takes out a cable that an earlier one put in, that cable's other connector is left empty.
- A rework whose steps contradict each other, such as one that cuts a track twice, is accepted and keeps its name. The mistake only shows on a unit where the rework isn't `in_place`. Elsewhere its preview gets `already_applied`, as one that mends a track twice does on every untouched unit.
- A rework that only puts back what it takes out is already `in_place` wherever it could be applied, so it's never logged.
- A pair of pins has an added wire if it has one or more, either way round. A track or a cable between them doesn't count.
- A cable is the same whichever end is its `from`, and in whatever order its conductors are listed, so long as its name and the pins that it links are.
- A rework that was only ever done by hand is `not_applied` once it's no longer in place, and not `undone`.
- `GET /healthz` opens a connection of its own, so it also gives 503 if the database takes no more connections, or takes over three seconds to answer.
- A faulty step gets its 400 even if the rework's name is taken too.
