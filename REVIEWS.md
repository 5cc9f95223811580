# Reviews

## 2027-01-07, at ec74c08
**No bug found.**

### What was tried, on the built server
- 24,000 random actions on three-board designs, against a model written for this review: changes, moves, reworks, previews, statuses, marks, edits and paged comparisons. The designs listed their pins in different orders, and some lacked pins or tracks that others had. Every answer agreed.
- Odd input: an empty design, misspelt and repeated fields, NUL, extreme ids, and names with quotes, `+`, `%`, colons and emoji.
- Strangers, the wrong role, a replaced token, and an `Idempotency-Key` reused with another body, unit or caller.
- Two servers on one database: 40 callers at once, and 200 rounds each of a mark against a move, a mark against an edit, and a move against a change and a rework. No mark stood over a short, and every log still fit its design.
- Killing a server six times while 100-step reworks went onto 300 units, with retries. Each was logged whole, and once.
- A log filled to 2,000 through its route, and designs with 10,000 boards or 5,000 cables.

Upgrading an older database wasn't tried.

### For the owner to decide
The first three follow the written rules. The examples are on the Logger design.
1. **A contradictory rework's first preview doesn't always show the mistake,** though NOTES.md says so, and that was the reason for accepting such reworks. Enter one that cuts main:power twice, and then wires main:5V to sensor:VDD. On a unit that already has that fix by hand, as the first one often does, its preview gets 409 `already_applied`. Only a unit without the fix gets `already_cut`, `step` 2. One that mends main:power twice is `in_place` on every untouched unit. README.md's order of refusals requires these answers. Should the rule say less, or should such a rework be refused when it's entered?
2. **A rework that replaces a part with one like it shows as done everywhere.** Enter one that removes the cable at main:J1 and swaps in the same "ribbon", as for a bad batch of cables. Every untouched unit is `in_place`, and applying it gets 409 `already_applied`. So the list can't say which units still have the bad cable, unless the new one has another name. Should such a rework be refused, or README.md warn of it?
3. **A move can change what a logged entry means, and leaves no trace.** Cut main:power, and move the unit to a design whose main:power runs from SDA to TP. It gets 200, and the entry now stands for that cut. Likewise, a logged cable links other pins if the new design's connector is reversed. No route then shows that the unit was moved, by whom, or from which design, so whoever finds a wrong move can't look up where the unit belongs. Should moves be recorded?
4. **The largest page of statuses is slower than README.md says,** which is about 25 s for 100 of the largest units. With 10,000 pins and 2,000 swaps of a 500-conductor cable in each log, it took 50 s with 200 cables, and 95 s with 4,977. The route's limit is 2 minutes. This isn't counted as a bug, since no real prototype is like that, and a smaller `limit` avoids it.

Three gaps that the owner has already settled are still as NOTES.md gives them. A unit with 5 V wired to an unlisted ground can be marked ready, and so can one with 5 V on a signal pin. A unit with a full log can never be changed or ready again.
