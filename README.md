# Prototype Wiring Record

Hardware prototypes get rewired by hand, until no two are alike. This HTTP service records how each one is wired, and keeps that in Postgres.

Designers enter a *design*: its boards and cables, and the pins that should be joined. Technicians log the cuts, added wires and swapped cables of each *unit* that's built to it. The service traces continuity to find accidental joins and missing ones, lists the pin pairs that tell two units apart, and refuses to mark a unit ready while two power supplies are connected. A fix that goes onto many units is entered once as a *rework*, which can be tried on each before any soldering.

Start with [Trying it](#trying-it). [Using it](#using-it) has the routes by subject, such as [logging a change](#logging-a-change). After that come [running it in production](#running-it-in-production), and [what's proved and what's tested](#whats-proved-and-whats-tested).

## Trying it
You need Stet, Postgres 14 or later, and curl 7.82 or later. In the project's folder, this builds the server and runs it at http://127.0.0.1:8080, on a development database:

    ADMIN_TOKEN=only-for-trying-it-out stet run

### Finding a short
The ids below assume that the database is new. In another shell, in the same folder, enter [a design](examples/logger.json) and two units. Then wire one unit's sensor to 5 V without cutting it off from 3.3 V, and try to mark it ready:

    ADMIN_TOKEN=only-for-trying-it-out
    api() { url=$1; shift; curl -s -w '\n' -H "Authorization: Bearer $ADMIN_TOKEN" "127.0.0.1:8080$url" "$@"; }
    api /designs --json @examples/logger.json
    api /units --json '{"serial": "P1", "design_id": 1}'
    api /units --json '{"serial": "P2", "design_id": 1}'
    api /units/1/changes --json '{"kind": "add_wire", "from": "main:5V", "to": "sensor:VDD"}'
    api /units/1/ready -X PUT

The last of those gets a 409:

```json
{"error": "two different power supplies are connected", "code": "supplies_connected",
 "supplies": ["5V", "3V3"],
 "path": [{"from": "main:5V", "to": "sensor:VDD", "via": {"wire": 1}},
          {"from": "sensor:VDD", "to": "main:J1.1", "via": {"cable": "ribbon"}},
          {"from": "main:J1.1", "to": "main:3V3", "via": {"track": "main:power"}}]}
```

Cut the track, and it's accepted. Then see how the unit differs from its design and from the other unit, and give a colleague a token:

    api /units/1/changes --json '{"kind": "cut_track", "track": "main:power"}'
    api /units/1/ready -X PUT
    api /units/1/faults
    api /units/1/differences/2
    api /accounts --json '{"name": "Tom", "role": "technician"}'
    api /accounts/2/token -X POST

### A rework, from entry to status
P1's sensor was put on 5 V by hand above. Enter that fix as a rework, and try it on P2:

    api /designs/1/reworks --json '{"name": "Sensor on 5V", "reason": "It browns out on 3.3 V.", "changes": [
      {"kind": "cut_track", "track": "main:power"},
      {"kind": "add_wire", "from": "main:5V", "to": "sensor:VDD"}]}'
    api /units/2/reworks/1/preview

The preview changes nothing. It has the `faults` that P2 would have, and what a meter should read before and after. If two supplies would be connected, it would also have a `short`, with the `supplies` and `path` that marking shows.

```json
{"faults": {
   "accidental_joins": [{"nets": ["3V3"], "pins_in_no_net": ["main:5V"],
                         "links": [{"from": "main:5V", "to": "sensor:VDD", "via": {"wire": 2}}]}],
   "missing_joins": [{"net": "3V3", "pieces": [["main:3V3"], ["main:J1.1", "sensor:VDD"]]}]},
 "checks": [{"from": "main:5V", "to": "sensor:VDD", "before": false, "after": true},
            {"from": "main:3V3", "to": "main:J1.1", "before": true, "after": false}]}
```

Once it's soldered, log it, which returns `{"first": 1, "last": 2}`. Then add a third unit, and see which have the fix:

    api /units/2/reworks/1 -X POST
    api /units --json '{"serial": "P3", "design_id": 1}'
    api /reworks/1/units

```json
{"items": [{"id": 1, "serial": "P1", "status": "in_place"},
           {"id": 2, "serial": "P2", "status": "in_place"},
           {"id": 3, "serial": "P3", "status": "not_applied"}]}
```

## Using it
Every route but the health check takes a bearer token. The roles are `technician`, `designer` and `admin`, and each may do all that those before it may. A refusal is a JSON object with an `error` in words, and often a `code` and details.

Outside its board, a pin, a track or a connector is named `board:name`. In a URL, write a name's `+` as `%2B`.

A reply with `items` is a page. It takes `limit`, and if it has a `next`, pass that as `after` to get the next page.

### Adding a unit
| Route | Role | What it does |
|-|-|-|
| `POST /units` | any | Adds a unit, with its `serial` and `design_id` |
| `GET /units`, `GET /units/:id` | any | Reads units, and whether they're `ready` |

### Logging a change
| Route | Role | What it does |
|-|-|-|
| `POST /units/:id/changes` | any | Adds a change to the unit's log, and returns its `number` |
| `GET /units/:id/changes` | any | Reads the log |

Send one change at a time, such as `{"kind": "cut_track", "track": "main:power"}`.

| A change's `kind` | Its other fields |
|-|-|
| `cut_track`, `mend_track` | `track` |
| `add_wire` | `from` and `to`, which are pins |
| `remove_wire` | `wire`, the `number` of the change that added it |
| `swap_cable` | `name`, `from`, `to` and `conductors`, as for [a design's cable](#entering-and-editing-a-design) |
| `remove_cable` | `connector`, at either of its ends |

A change that's faulty in itself, such as one to a pin that the design doesn't have, gets 400. One that's impossible on this unit, such as cutting a track twice, gets 409. An entry is never altered or deleted, so put a wrong one right by logging its opposite. A log is full at 2,000 changes, and any more get 409 `log_full`.

### Reading a unit's wiring
| Route | Role | What it does |
|-|-|-|
| `GET /units/:id/groups` | any | Lists its connected groups of pins |
| `GET /units/:id/continuity?from=PIN&to=PIN` | any | Says whether two pins are joined, and by what path |
| `GET /units/:id/faults` | any | Lists accidental joins with the links that make them, and broken nets with their pieces |

### Marking a unit ready
| Route | Role | What it does |
|-|-|-|
| `PUT /units/:id/ready` | any | Marks it ready, and returns it |
| `DELETE /units/:id/ready` | any | Withdraws the mark |

While two different supplies are connected, marking gets 409 `supplies_connected`, with the `supplies` and the `path` between them. A mark ends when the unit logs a change or is moved, or its design's nets or supplies change. Undoing that doesn't bring it back, so mark the unit again.

### Comparing two units
| Route | Role | What it does |
|-|-|-|
| `GET /units/:id/differences/:other_id` | any | Lists the pin pairs on which a meter beeps in just one of the units |

A comparison's `next` is for the same two units in the same order, and gets 400 with any others. Once either unit has logged a change or moved to another design, even if that was undone, it gets 409 `unit_changed`, so start again from the first page. Nothing else spoils it, and `limit` may differ between pages.

### Entering and editing a design
| Route | Role | What it does |
|-|-|-|
| `POST /designs` | designer | Enters a design's `name`, `hardware` and `intent`, as in [the example](examples/logger.json) |
| `PUT /designs/:id/intent` | designer | Replaces its `nets` and `supplies`, given the `revision` that the edit was based on |
| `GET /designs`, `GET /designs/:id` | any | Reads designs |

A *net* is a group of pins that should be joined, and a *supply* lists the pins that it comes out of. A cable's `conductors` are pairs of positions, from 1, in its `from` and `to` connectors.

**List ground as a supply,** as the example does. It only counts as one if it's listed, so otherwise a unit with 5 V wired to ground can be marked ready.

An edit that's faulty, or has no `revision` of at least 1, gets 400. One with the design's present nets and supplies, in any order, gets 200 and changes nothing, whichever revision it names. Any other has to name the present revision, or it gets 409 `stale_revision` with the present `revision`. Then read the design again, and make the edit on that.

### Entering a rework
| Route | Role | What it does |
|-|-|-|
| `POST /designs/:id/reworks` | designer | Enters a rework's `name`, `reason` and `changes`. It's never edited or deleted |
| `GET /designs/:id/reworks`, `GET /reworks/:id` | any | Reads reworks |

A rework's `changes` are 1 to 100 steps. They're written like [a log's changes](#logging-a-change), except that `remove_wire` takes the wire's pins as `from` and `to`, either way round. The first step that's faulty whatever the unit gets the log's 400, with `step`, counted from 1. A rework's `name` is unique within its design, or gets 409 `name_taken`, and its `reason` has 1 to 1,000 characters.

**Give a replacement cable a new name.** The record can't tell apart two cables with the same name that link the same pins. So a rework that swaps a "ribbon" from a bad batch for another "ribbon" is `in_place` on every untouched unit, and can't be logged. Name the new one differently, such as "ribbon, batch 2".

### Previewing and applying a rework
| Route | Role | What it does |
|-|-|-|
| `GET /units/:id/reworks/:rework_id/preview` | any | Shows the `faults` and any `short` that applying it would leave, and the `checks` for a meter |
| `POST /units/:id/reworks/:rework_id` | any | Logs all of its steps, and returns their `first` and `last` numbers |
| `GET /reworks/:id/units` | any | Lists its design's units, each with a `status` |

A preview's `checks` are the ends of each track, wire or conductor that any step puts in or takes out, including a displaced cable's. The entries that a rework logs are ordinary changes, and also show its id as `rework`.

A rework's status is `in_place` if each track, pair of pins and connector that its steps name is as they would leave it, even if that was logged by hand or built so. Otherwise it's `undone` if it was ever applied to the unit, and `not_applied` if it wasn't.

Applying and previewing are refused by the first of these that fits, and then nothing changes:
1. An unknown unit or rework gets 404.
2. Another design's rework gets 409 `wrong_design`.
3. One that's `in_place` gets 409 `already_applied`.
4. One whose steps don't all fit in the log gets 409 `log_full`.
5. The first step that's impossible after those before it gets the log's own 409, with `step`. A `remove_wire` gets `no_such_wire` if no added wire runs between its pins, and `ambiguous_wire` if several do.

### Moving a unit to another design
| Route | Role | What it does |
|-|-|-|
| `PUT /units/:id/design` | designer | Moves it to the design with this `design_id`, and returns it |

A unit that was entered under the wrong design can be moved, again or back, even with a full log. It keeps its id, its serial and its log, and has the new design's boards and first cables, with the logged changes done to them in order. Tracks, pins and connectors are matched by their full names. It's listed for the new design's reworks instead of the old one's, and its entries still show the `rework` that logged them. **A move ends the unit's mark,** so mark it again. Moving it to the design that it already has gets 200 and changes nothing.

A move is refused by the first of these that fits, and then nothing changes:
1. A technician gets 403.
2. An unknown unit gets 404.
3. An unknown design gets 400.
4. The first entry that the new design would have refused after those before it gets 409 `log_does_not_fit`, with its `number`, even if it was later undone.

There's no history of moves. Nothing shows that a unit was moved, by whom, or from which design.

### Accounts and tokens
| Route | Role | What it does |
|-|-|-|
| `POST /accounts` | admin | Adds an account, with its `name` and `role` |
| `POST /accounts/:id/token` | admin | Returns a new token for it, and ends the last |

There's no list of accounts. Only the reply that adds an account shows its id, so keep that for replacing its token.

A new account's name has 1 to 100 printable characters, with no space at either end. One that another account has gets 409 `name_taken`.

Once a token is replaced, a write that carries it and isn't yet saved gets 401 and changes nothing, whenever it began and whichever copy of the server has it. A write that was saved before then stands, and a read that has begun may finish. An admin may replace their own token. Account 1 is the first admin, whose token is the setting `ADMIN_TOKEN`. To replace that one, change the setting and restart every copy of the server.

### Retrying a request
To retry a write safely, send an `Idempotency-Key` header, which is remembered for a day. A repeat of a request that succeeded then changes nothing, and gets the first reply, with these exceptions:
- **A repeated mark** changes nothing either, but gets 200 with the unit as `GET /units/:id` shows it now. So `ready` may be false, and it gets 200 even if the unit now has a short. To mark it again, send a new key or none. A repeat of a refused mark is checked afresh.
- **A repeated move** whose first reply showed the unit as ready, which only a move to its own design can, also shows the unit as it is now.
- **A retried token replacement** gives a new token and ends the last, whatever its key.

### Sizes and times
A design may have 10,000 pins and 20,000 tracks in 8 MiB, a cable 500 conductors, a name 64 bytes, a rework 1 MiB, and a unit 2,000 changes. At those sizes a report, a move, a preview or applying a rework takes about half a second, and a comparison just over one.

A rework's statuses take from a quarter of a second to nearly a second for each such unit on the page, so a page of 100 takes 25 to 95 seconds. The slow end is for a design with about 5,000 cables, and logs of 2,000 swaps of 500 conductors. A smaller `limit` shortens the wait.

## Running it in production
`stet release` writes the program to out/. It reads `DATABASE_URL`, `HOST`, `PORT`, `HOSTS` (the names that it answers to) and `ADMIN_TOKEN`. That token has to have at least 16 bytes, and `openssl rand -hex 16` makes a good one. Any number of copies can share one database.

`GET /healthz` needs no token. It gives 503 within ten seconds of the database becoming unreachable, and 200 within ten seconds of its return.

**Stop all older copies before upgrading,** since one that's still running goes on serving by its old rules.

Going back has a limit. A build older than commit 874625c doesn't know that a unit can move to another design, so it would leave pairs out of a comparison. It refuses to start on a database once any build from commit 3f2c8eb onwards has started there.

## What's proved, and what's tested
### Proved
These hold for any design and any log. They share three gaps, which are only tested:
- The proofs stop at the database. Where a rule says that something is saved, they cover what's passed to the code that writes it, and not the SQL that writes it or reads it back.
- They're about how an answer is worked out. They don't cover turning it into a reply, or whether a report's route starts from the right unit and nets.
- A rule that says "only if" doesn't show that a good request is accepted.

The rules are:
- **Tokens.** No route writes to a design, unit, log, mark, rework or account unless the check on its caller's token has passed in the same transaction. That this check refuses a replaced token is only tested.
- **Reading a design.** An accepted design has every pin, track and cable that was entered, with the right ends, and no others. Each pin gets the net and the supply that list it.
- **Editing a design.** An edit is saved only if it names the design's present revision. It's saved as it was sent, to the design that was asked for. Only entering and editing can write to a design.
- **Changes.** A change can be applied exactly when it's possible. It puts in and takes out what it says, and nothing else. So a cut removes only its own track, and doesn't separate two pins that another path joins.
- **The log.** A unit has just the tracks, wires and cables that were built in or put in, and haven't been taken out since. A change is saved only if it's possible. It makes one entry in its own unit's log, as it was sent, with the next number and no rework. Only a change or a rework can add to a log, so a move can't.
- **Applying a rework.** A rework is saved only if it's for the unit's design, and the log has room for all of it. Each step makes one entry, in order, with the unit's next number and the rework's id. The wiring that's worked out for afterwards is the one that the log then describes, and the rework is `in_place` in it. That each step was possible is only tested.
- **Previews.** A preview tries the rework just as applying does, and looks for faults in the wiring that this leaves. It has a `short` exactly when two supplies are connected there. The compiler checks that it saves nothing.
- **Moving a unit.** A move is saved only if the new design takes every entry of that unit's log, in order. The same transaction also asks for the unit's mark to be withdrawn. Only adding and moving can write to a unit's serial or design.
- **Groups.** Tracing follows every track, wire and cable that the unit has, and nothing else. Every pin is listed once, in one group, and two pins share a group exactly when a path joins them. No group is empty or has a pin that doesn't exist.
- **Faults.** A group is reported as an accidental join exactly when it has two pins that no net holds together. It comes once, with just the links that run between such pins. A net is reported as broken exactly when two of its pins aren't joined. It comes once, with the pieces that it's really in.
- **Marking.** The check on supplies passes exactly when no two that the design lists are connected. A mark is saved only if its unit passed that check in the same transaction, and it records that unit's log length and its design's revision. Only marking and withdrawing can write to a mark. A short that's shown is a real one, in the unit that was asked about.
- **Staying ready.** A mark counts exactly when the log's length and the design's revision are still the same, and the log has room for another change. A unit whose mark counts has no two supplies connected. That proof (src/proofs/ready.stet) assumes the database's rules below, such as that no mark outlasts a move.
- **Comparing.** Two units' pins are matched exactly when their names are the same. The pairs are exactly those that are joined in one unit and not in the other. They're found in order, with none repeated or skipped, starting just after the pair that `after` names. That a page's `next` names its last pair is only tested. A `next` is accepted exactly when it's for the same two units, in the same order, and each still has the same total of changes and moves.

### Checked at run time
Whenever a path is shown, the server checks that it's made of the unit's own links, and leads from the one pin to the other. Every write checks in its own transaction that a stored token is still its account's newest, and locks it until the commit.

The database has rules of its own, which it checks at every commit:
- A logged change or a rework can't be altered or deleted, and a log can't have a gap.
- A design's hardware can't be altered. Its nets and supplies can't change unless its revision rises, and that can't fall.
- A unit can't be moved while it has a mark, or without raising its count of moves, and that count can't fall.
- A mark has to have its unit's present log length and revision.
- Account 1 can't have a stored token, and a new account can't have another's name.

### Only tested
The rest is tested and not proved. Most tests run the real server on Postgres, and src/scenes/ has a file of them for each subject. Some do the same things to the server and to a plain model (src/bench.tests and src/workshop.tests), and compare the two. They use generated two-board designs, and a fixed tour of every kind of change, step and move.

- **Storage.** Tests check that each SQL statement reads and writes the right rows, including through crashes, retries and calls at the same time, and that a saved log can always be replayed.
- **Designs.** They check that a valid design is accepted and a faulty one refused, and that entering one alters no other. An edit of the present revision has to be made, and to raise it exactly when the nets or supplies differ.
- **Reports.** They check that groups, continuity, faults and differences trace the units that were asked for, and that faults are judged by the design's nets. A path has to be found for any joined pins, and to be a shortest one.
- **Replies.** They check how answers are put into words: the names of pins and nets, a refusal's details, and which unit a pair is joined in.
- **Pages.** They check that a page is cut to its `limit` with the right `next`, that a comparison's page reads both units at one moment, and whether a cursor that isn't taken gets 400 or 409.
- **Marks.** They check that withdrawing a mark removes it and saves none, that a repeated mark changes nothing, and that no repeat shows a mark that has ended.
- **Reworks.** They check which reworks can be entered, which refusal applying or previewing one gets, which wire's number a `remove_wire` step logs, and a rework's status in a unit that's read back. Its entries have to be saved together or not at all, with none between them, through crashes and calls at the same time.
- **Previews.** They check a preview's `checks`, and that its faults and path are, word for word, those that the unit shows once the rework is applied.
- **Moves.** They check that a move whose log fits is made, to the design that was sent, and which refusal and `number` any other gets. A move has to alter no other unit, and one to the unit's own design has to change nothing. A log has to go on fitting its design when a move and a change or a rework arrive at once.
- **Accounts.** They check who may use each route, and which names a new account may have. A replaced token has to stop working, and to save nothing on any route, even partway through a request.
- **Upgrades and outages.** They check that older databases still open, with their accounts' names, and that a build older than commit 874625c doesn't start on an upgraded one. `GET /healthz` has to follow the database through outages.
- **The largest sizes.** test/largest.py and slow/full_logs.sh send those through the built server. Both need `psql`.

`stet prove --thorough` checks the proofs, and `stet test --thorough --scripts` runs all the tests but slow/full_logs.sh.
