# Reviews

## 2027-01-07, at ec74c08
**No bug found.**

### What was tried, on the built server
- 24,000 random actions on three-board designs, against a model written for this review: changes, moves, reworks, previews, statuses, marks, edits and paged comparisons. The designs listed their pins in different orders, and some lacked pins or tracks that others had. Every answer agreed.
- Odd input: an empty design, misspelt and repeated fields, NUL, extreme ids, and names with quotes, `+`, `%`, colons and emoji.
- Strangers, the wrong role, a replaced token, and an `Idempotency-Key` reused with another body, unit or caller.
- Two servers on one database: 40 callers at once, and 200 rounds each of a mark against a move, a mark against an edit, and a move against a change and a rework. No mark stood over a short, and every log still fit its design.
- Killing a server six times while 100-step reworks went onto 300 units, with retries. Each was logged whole, and once.
- A log filled to 2,000 through its route, and designs with 10,000 boards or 5,000 cables.

Upgrading an older database wasn't tried.

### For the owner to decide
The first three follow the written rules. The examples are on the Logger design.
1. **A contradictory rework's first preview doesn't always show the mistake,** though NOTES.md says so, and that was the reason for accepting such reworks. Enter one that cuts main:power twice, and then wires main:5V to sensor:VDD. On a unit that already has that fix by hand, as the first one often does, its preview gets 409 `already_applied`. Only a unit without the fix gets `already_cut`, `step` 2. One that mends main:power twice is `in_place` on every untouched unit. README.md's order of refusals requires these answers. Should the rule say less, or should such a rework be refused when it's entered?
2. **A rework that replaces a part with one like it shows as done everywhere.** Enter one that removes the cable at main:J1 and swaps in the same "ribbon", as for a bad batch of cables. Every untouched unit is `in_place`, and applying it gets 409 `already_applied`. So the list can't say which units still have the bad cable, unless the new one has another name. Should such a rework be refused, or README.md warn of it?
3. **A move can change what a logged entry means, and leaves no trace.** Cut main:power, and move the unit to a design whose main:power runs from SDA to TP. It gets 200, and the entry now stands for that cut. Likewise, a logged cable links other pins if the new design's connector is reversed. No route then shows that the unit was moved, by whom, or from which design, so whoever finds a wrong move can't look up where the unit belongs. Should moves be recorded?
4. **The largest page of statuses is slower than README.md says,** which is about 25 s for 100 of the largest units. With 10,000 pins and 2,000 swaps of a 500-conductor cable in each log, it took 50 s with 200 cables, and 95 s with 4,977. The route's limit is 2 minutes. This isn't counted as a bug, since no real prototype is like that, and a smaller `limit` avoids it.

Three gaps that the owner has already settled are still as NOTES.md gives them. A unit with 5 V wired to an unlisted ground can be marked ready, and so can one with 5 V on a signal pin. A unit with a full log can never be changed or ready again.

## 2027-01-07, a second review, at 0626248
**One bug found.** This review looked where the one above didn't, and leaves that one's points as they are.

### Bug: a replaced token can take its account back, and end the token that replaced it
**Input.** As the first admin, add `{"name": "Ann", "role": "admin"}`, which is account 2, and get its token, T1.
1. With T1, begin `POST /accounts/2/token` with `Content-Length: 2`, and send only `{`.
2. A moment later, as the first admin, send `POST /accounts/2/token`. It gives T2. `GET /units` now gets 401 with T1, and 200 with T2.
3. A second later, send the `}` of the first request.

**The right answer** is a refusal that changes nothing, so that T2 goes on working. NOTES.md's rule 7 says that only an account's newest token works, and replacing a token is the only way to shut out someone who has it. Even if step 1's request counted as the earlier of the two, T2 would be the one that's left.

**What the program did.** It answered 201 with a new token, T3. Now T3 gets 200 and T2 gets 401. So whoever had T1 is still an admin, and Ann is locked out, though step 2 got its 201.

It takes no slow request. Have one client renew the account's token in a loop, each time with the token that it last got, while the first admin replaces it once. In 82 of 100 tries that client kept the account, and the token that the first admin was given got 401.

Other writes get through in the same way, whatever the role. A second after its token had begun to get 401, a designer's held `PUT /designs/1/intent` emptied the nets and supplies, with 200. A held change was logged, too. Requests that were finished within about 2.5 s worked, and those held for 3 s or more were refused.

### What else was tried, on the built server
- Upgrading databases that the builds at 10cce37, f8b46b6 and a33a4e3 had filled, with three new copies starting at once while the old one took writes. No entry was lost. Reports, marks, tokens and idempotency keys carried over, apart from what later rules changed on purpose, and the old units could be moved.
- Cutting the database's connections about 900 times, often at a commit's reply, while 150 units were added, reworked, changed, marked and moved, with retries. Each entry and move was made once, and the server came back by itself after an outage.
- `pg_dump` and `pg_restore`, and a restart with a new `ADMIN_TOKEN`.
- 50 callers at once, each on its own unit, with 1,000 and 10,000 pins. None was refused, and the longest wait was 9 s.
- Paging through 50,000 units, odd `limit`s, and 2,100 damaged cursors across every list. None got a 500.

### For the owner to decide
1. **A retried mark undoes a withdrawal.** Tom marks a unit with an `Idempotency-Key`, a colleague withdraws the mark, and Tom's client retries with the same key. The unit is ready again. Ignoring the key is deliberate, and the supplies are checked afresh, but README.md offers keys for safe retries and names no exception. A retried `POST /accounts/:id/token` likewise ends the token that the first try gave. Should README.md say so, or should a repeated mark change nothing?
2. **A build from before moves still starts on an upgraded database, and misses a move.** Read the first page of a comparison, move one of its units, and send the `next` to the build at a33a4e3. It gets 200, and the pages together leave out pairs, where this build gives 409 `unit_changed`. That matters during an upgrade or after going back, and README.md doesn't warn of it. Should older builds be kept from starting?
3. **No route lists accounts.** Shutting someone out takes their account's id, which only the reply that added it shows. An account that a leaked admin token added can't be looked up, and it keeps working once that token is replaced. Should an admin be able to list them?
4. **`GET /healthz` answers 200 while the database is down** and the other routes get 503. Should it fail then, so that a monitor notices?
