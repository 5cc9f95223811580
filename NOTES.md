# Notes

## Open questions
None.

## Rules that must always hold
1. Every pin belongs to exactly one connected group in each unit. Two pins share one exactly when some path of tracks, wires and cables joins them, so a cut separates them only when no other path does.
2. A unit is never ready while two different power supplies are connected, and the refusal shows a path that's really there. No reply shows a unit as ready when it isn't, even the reply to a repeat.
3. Repeating a mark that succeeded never marks the unit again, while its key is remembered.
4. Every accidental join and every missing one is reported, and a unit that's wired as intended has none.
5. The pages of one comparison, read to the end, are exactly the pairs of pins on which a meter would have beeped on one unit and not on the other, at one moment.
6. A logged change is never lost, altered or applied twice, even by a move. A change or a move affects only its own unit.
7. Every entry in a unit's log is possible on its present design, even when a move and a change arrive at once.
8. An edit never replaces nets or supplies unless it names their revision, even when edits arrive at once.
9. A rework is logged whole, with no other entry among its steps, or not at all, even through crashes and requests at once. Once it has just been applied, it's `in_place`.
10. A rework is never edited or deleted, and alters no nets or supplies.
11. A preview changes nothing, and shows exactly what applying at that moment would give.
12. Only an account's newest token works. Once a token is replaced, nothing more is saved with it, on any route or copy of the server, whenever the request began.
13. No new account gets a name that another has, even when requests arrive at once.
14. A build that doesn't count a unit's moves (one older than commit 874625c) never starts on a database that the present code has started on.

## Other rules that a user would notice

### Designs and names
- A design's boards and first cables never change, since they say what was built. A new board revision is a new design.
- No design, unit or account is deleted, and a unit's serial never changes. A wrongly entered design or rework keeps its name.
- Names are compared exactly, so `gnd` isn't `GND`, and account names that only look alike are allowed. Designs' names and units' serials are unique, but cables' names needn't be.
- A "printable" name has no control characters, line breaks or marks that change the direction of text. An account from before names were checked may have a shared or blank one.
- A pin is in at most one net, one supply and one position of one connector. A board, a connector, a net and a supply each need a pin, and a cable can't list a conductor twice.
- Nets and supplies that are sent again in another order read back in their old order.

### Wiring
- Only tracks, wires and cables conduct. Components don't, and a net says what should be joined without joining anything. To cut one branch of a track, enter its junction as a pin.
- A pin that's in no net is meant to join nothing, so any join to it is accidental.
- A connector holds one cable. Swapping one in removes any that's in either of its connectors, at both ends.
- A change or a move is accepted even if it leaves a short or other faults, and even on a ready unit, since the record says what was really done.
- A logged cable keeps its connectors' names and its positions through a move, so it links whichever pins the new design has there.
- Units of different designs are compared on the pins whose full names both have. The other pins are listed apart, though paths through them count.

### Marks
- No fault but joined supplies blocks the mark. Other accidental joins and missing ones are only reported, even if a whole board is unplugged.
- A supply's own pins may be joined or apart. A net may hold two supplies' pins, but a unit that's wired that way can't be marked ready.
- A refusal shows one short. If there are others, the next try shows the next.
- A unit whose log is full is never ready, since a new short couldn't be logged. Marking it gets 409 `log_full`, or shows its short if it has one.

### Reworks
- A faulty step gets its 400 even if the rework's name is taken too.
- Where several steps name one track, pair of pins or connector, the last says how it's left. If a later step takes out a cable that an earlier one put in, that cable's other connector is left empty.
- For a status, a pair of pins has an added wire if it has one or more, either way round. A track or a cable between them doesn't count. A cable is the same whichever end is its `from`, and in whatever order its conductors are listed.
- A rework that only puts back what it takes out is already `in_place` wherever it could be applied, so it's never logged.
- A rework whose steps contradict each other, such as one that cuts a track twice, is accepted. The mistake only shows on a unit where the rework isn't `in_place`. Elsewhere its preview gets `already_applied`, as one that mends a track twice does on every untouched unit.
- Doing a rework by hand doesn't count as applying it, so it's `not_applied` once it's no longer in place, and not `undone`.

### Keys, tokens and health
- A mark's key is like any other, so sending it with a different request, such as a mark of another unit, gets 409 `key_reused`.
- A move's key that was saved by a build older than commit a88451e gets 409 `already_done`, and the unit isn't moved again.
- Replacing a token waits for the writes that are being saved with it. If a retry of one that was saved is under way then, it gets 409 `already_done` and not 401.
- An account's idempotency keys outlast its tokens.
- `GET /healthz` opens a connection of its own, so it also gives 503 if the database takes no more connections, or takes over three seconds to answer.
