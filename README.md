# Prototype Wiring Record

An HTTP service on Postgres that records how each prototype is wired. Designers enter boards, cables and the pins that should be joined. Technicians log each unit's cuts, added wires and swapped cables. The service traces continuity to find accidental joins and missing ones, lists the pin pairs that tell two units apart, and refuses to mark a unit ready while two power supplies are connected. A fix that goes onto many units is entered once as a *rework*, which can be tried on each before any soldering.

## Running it
Postgres 14 or later has to be installed. This builds the server, and runs it on a development database at http://127.0.0.1:8080:

    export ADMIN_TOKEN=$(openssl rand -hex 16)
    stet run

For production, `stet release` writes the program to out/. It reads `ADMIN_TOKEN`, `DATABASE_URL`, `HOST`, `PORT` and `HOSTS` (the names that it answers to).

**Stop all older copies before upgrading,** since one that's still running goes on serving by its old rules. Once this build has started on a database, a build from before moves refuses to start on it, because that would leave pairs out of a comparison.

In another shell with the same `ADMIN_TOKEN`, enter [a design](examples/logger.json) and two units, and wire one unit's sensor to 5 V without cutting it off from 3.3 V:

    api() { route=$1; shift; curl -s -w '\n' -H "Authorization: Bearer $ADMIN_TOKEN" "127.0.0.1:8080$route" "$@"; }
    api /designs --json @examples/logger.json
    api /units --json '{"serial": "P1", "design_id": 1}'
    api /units --json '{"serial": "P2", "design_id": 1}'
    api /units/1/changes --json '{"kind": "add_wire", "from": "main:5V", "to": "sensor:VDD"}'
    api /units/1/ready -X PUT

The last of those gets a 409:

```json
{"error": "two different power supplies are connected", "code": "supplies_connected",
 "supplies": ["5V", "3V3"],
 "path": [{"from": "main:5V", "to": "sensor:VDD", "via": {"wire": 1}},
          {"from": "sensor:VDD", "to": "main:J1.1", "via": {"cable": "ribbon"}},
          {"from": "main:J1.1", "to": "main:3V3", "via": {"track": "main:power"}}]}
```

Cut the track, and it's accepted. Then see how the unit differs from its design and from the other unit, and give a colleague a token:

    api /units/1/changes --json '{"kind": "cut_track", "track": "main:power"}'
    api /units/1/ready -X PUT
    api /units/1/faults
    api /units/1/differences/2
    api /accounts --json '{"name": "Tom", "role": "technician"}'
    api /accounts/2/token -X POST

## A rework, from entry to status
P1 was moved to 5 V by hand above. Enter that fix as a rework, and try it on P2:

    api /designs/1/reworks --json '{"name": "Sensor on 5V", "reason": "It browns out on 3.3 V.", "changes": [
      {"kind": "cut_track", "track": "main:power"},
      {"kind": "add_wire", "from": "main:5V", "to": "sensor:VDD"}]}'
    api /units/2/reworks/1/preview

The preview changes nothing. It has the `faults` that P2 would have, and what a meter should read before and after. If two supplies would be connected, it would also have a `short`, with the `supplies` and `path` that marking shows.

```json
{"faults": {
   "accidental_joins": [{"nets": ["3V3"], "pins_in_no_net": ["main:5V"],
                         "links": [{"from": "main:5V", "to": "sensor:VDD", "via": {"wire": 2}}]}],
   "missing_joins": [{"net": "3V3", "pieces": [["main:3V3"], ["main:J1.1", "sensor:VDD"]]}]},
 "checks": [{"from": "main:5V", "to": "sensor:VDD", "before": false, "after": true},
            {"from": "main:3V3", "to": "main:J1.1", "before": true, "after": false}]}
```

Once it's soldered, log it, which returns `{"first": 1, "last": 2}`. Then add a third unit, and see which have the fix:

    api /units/2/reworks/1 -X POST
    api /units --json '{"serial": "P3", "design_id": 1}'
    api /reworks/1/units

```json
{"items": [{"id": 1, "serial": "P1", "status": "in_place"},
           {"id": 2, "serial": "P2", "status": "in_place"},
           {"id": 3, "serial": "P3", "status": "not_applied"}]}
```

## Routes
Each takes a bearer token, apart from `GET /healthz`, which gives 503 within ten seconds of the database becoming unreachable, and 200 within ten seconds of its return. The roles are `technician`, `designer` and `admin`, and each may do all that those before it may.

| Route | Role | What it does |
|-|-|-|
| `POST /accounts`, `POST /accounts/:id/token` | admin | Adds an account, or replaces its token. To replace account 1's, change `ADMIN_TOKEN` and restart every copy of the server |
| `POST /designs` | designer | Enters a design's `name`, `hardware` and `intent` |
| `PUT /designs/:id/intent` | designer | Replaces its `nets` and `supplies`, given the `revision` that the edit was based on |
| `GET /designs`, `GET /designs/:id` | any | Reads designs |
| `POST /units`, `GET /units`, `GET /units/:id` | any | Adds a unit, or reads units and whether they're `ready` |
| `PUT /units/:id/design` | designer | Moves it to the design with this `design_id`, and returns it |
| `POST /units/:id/changes`, `GET /units/:id/changes` | any | Adds to its log, or reads the log |
| `GET /units/:id/groups` | any | Lists its connected groups of pins |
| `GET /units/:id/continuity?from=PIN&to=PIN` | any | Says whether two pins are joined, and by what path |
| `GET /units/:id/faults` | any | Lists accidental joins with the links that make them, and broken nets with their pieces |
| `GET /units/:id/differences/:other_id` | any | Lists the pin pairs on which a meter beeps in just one of the units |
| `PUT /units/:id/ready`, `DELETE /units/:id/ready` | any | Marks it ready, or withdraws the mark |
| `POST /designs/:id/reworks` | designer | Enters a rework's `name`, `reason` and `changes`. It's never edited or deleted |
| `GET /designs/:id/reworks`, `GET /reworks/:id` | any | Reads reworks |
| `GET /reworks/:id/units` | any | Lists its design's units, each with a `status` |
| `GET /units/:id/reworks/:rework_id/preview` | any | Shows the `faults` and any `short` that applying it would leave, and the `checks` for a meter |
| `POST /units/:id/reworks/:rework_id` | any | Logs all of its steps, and returns their `first` and `last` numbers |

A reply with `items` is a page. It takes `limit`, and if it has a `next`, pass that as `after`. To retry a change safely, send an `Idempotency-Key` header, which is remembered for a day. A repeat of a request that succeeded then changes nothing, and gets the first reply, with these exceptions:
- **A repeated mark** changes nothing either, but gets 200 with the unit as `GET /units/:id` shows it now. So `ready` may be false, and it gets 200 even if the unit now has a short. To mark it again, send a new key or none. A repeat of a refused mark is checked afresh.
- **A repeated move** whose first reply showed the unit as ready, which only a move to its own design can, also shows the unit as it is now.
- **A retried token replacement** gives a new token and ends the last, whatever its key.

A comparison's `next` is for the same two units in the same order, and gets 400 with any others. Once either unit has logged a change or moved to another design, even if that was undone, it gets 409 `unit_changed`, so start again from the first page. Nothing else spoils it, and `limit` may differ between pages.

An edit that's faulty, or has no `revision` of at least 1, gets 400. One with the design's present nets and supplies, in any order, gets 200 and changes nothing, whichever revision it names. Any other has to name the present revision, or it gets 409 `stale_revision` with the present `revision`. Then read the design again, and make the edit on that.

Once a token is replaced, a write that carries it and isn't yet saved gets 401 and changes nothing, whenever it began and whichever copy of the server has it. A write that was saved before then stands, and a read that has begun may finish. An admin may replace their own token.

A new account's name has 1 to 100 printable characters, with no space at either end. One that another account has gets 409 `name_taken`.

Outside its board, a pin, a track or a connector is named `board:name`. In a URL, write a name's `+` as `%2B`. A *net* is a group of pins that should be joined, and a *supply* lists the pins that it comes out of. A cable's `conductors` are pairs of positions, from 1, in its `from` and `to` connectors.

**List ground as a supply,** as the example does. It only counts as one if it's listed, so otherwise a unit with 5 V wired to ground can be marked ready.

| A change's `kind` | Its other fields |
|-|-|
| `cut_track`, `mend_track` | `track` |
| `add_wire` | `from` and `to`, which are pins |
| `remove_wire` | `wire`, the `number` of the change that added it |
| `swap_cable` | `name`, `from`, `to` and `conductors`, as for a design's cable |
| `remove_cable` | `connector`, at either of its ends |

A rework's `changes` are 1 to 100 steps, written like those, except that `remove_wire` takes the wire's pins as `from` and `to`, either way round. The first step that's faulty whatever the unit gets the log's 400, with `step`, counted from 1. Its `name` is unique within its design, or gets 409 `name_taken`, and its `reason` has 1 to 1,000 characters.

A rework is `in_place` if each track, pair of pins and connector that its steps name is as they would leave it, even if that was logged by hand or built so. Otherwise it's `undone` if it was ever applied to the unit, and `not_applied` if it wasn't. The entries that it logs are ordinary changes, and also show its id as `rework`. A preview's `checks` are the ends of each track, wire or conductor that any step puts in or takes out, including a displaced cable's.

**Give a replacement cable a new name.** The record can't tell apart two cables with the same name that link the same pins. So a rework that swaps a "ribbon" from a bad batch for another "ribbon" is `in_place` on every untouched unit, and can't be logged. Name the new one differently, such as "ribbon, batch 2".

Applying and previewing are refused by the first of these that fits, and then nothing changes:
1. 404 for an unknown unit or rework.
2. 409 `wrong_design` for another design's rework.
3. 409 `already_applied` if it's `in_place`.
4. 409 `log_full` unless every step fits.
5. The log's own 409, with `step`, for the first step that's impossible after those before it. A `remove_wire` gets `no_such_wire` if no added wire runs between its pins, and `ambiguous_wire` if several do.

A unit that was entered under the wrong design can be moved, again or back, even with a full log. It keeps its id, its serial and its log, and has the new design's boards and first cables, with the logged changes done to them in order. Tracks, pins and connectors are matched by their full names. It's listed for the new design's reworks instead of the old one's, and its entries still show the `rework` that logged them. **A move ends the unit's mark,** so mark it again. Moving it to the design that it already has gets 200 and changes nothing.

A move is refused by the first of these that fits, and then nothing changes:
1. 403 for a technician.
2. 404 for an unknown unit.
3. 400 for an unknown design.
4. 409 `log_does_not_fit`, with `number`, for the first entry that the new design would have refused after those before it, even one that was later undone.

A design may have 10,000 pins and 20,000 tracks in 8 MiB, a cable 500 conductors, a name 64 bytes, a rework 1 MiB, and a unit 2,000 changes. At those sizes a report, a move, a preview or applying a rework takes about half a second, and a comparison just over one. A rework's statuses take about a quarter of a second for each such unit on the page.

Two things aren't offered:
- **A list of accounts.** Only the reply that adds an account shows its id, so keep that for replacing its token.
- **A history of moves.** Nothing shows that a unit was moved, by whom, or from which design.

## What's proved, and what's tested
### Proved
These hold for any design and any log. They share three gaps, which are only tested:
- The proofs stop at the database. Where a rule says that something is saved, they cover what's passed to the code that writes it, and not the SQL that writes it or reads it back.
- They're about how an answer is worked out. They don't cover turning it into a reply, or whether a report's route starts from the right unit and nets.
- A rule that says "only if" doesn't show that a good request is accepted.

The rules are:
- **Tokens.** No route writes to a design, unit, log, mark, rework or account unless the check on its caller's token has passed in the same transaction. That this check refuses a replaced token is only tested.
- **Reading a design.** An accepted design has every pin, track and cable that was entered, with the right ends, and no others. Each pin gets the net and the supply that list it.
- **Editing a design.** An edit is saved only if it names the design's present revision. It's saved as it was sent, to the design that was asked for. Only entering and editing can write to a design.
- **Changes.** A change can be applied exactly when it's possible. It puts in and takes out what it says, and nothing else. So a cut removes only its own track, and doesn't separate two pins that another path joins.
- **The log.** A unit has just the tracks, wires and cables that were built in or put in, and haven't been taken out since. A change is saved only if it's possible. It makes one entry in its own unit's log, as it was sent, with the next number and no rework. Only a change or a rework can add to a log, so a move can't.
- **Applying a rework.** A rework is saved only if it's for the unit's design, and the log has room for all of it. Each step makes one entry, in order, with the unit's next number and the rework's id. The wiring that's worked out for afterwards is the one that the log then describes, and the rework is `in_place` in it. That each step was possible is only tested.
- **Previews.** A preview tries the rework just as applying does, and looks for faults in the wiring that this leaves. It has a `short` exactly when two supplies are connected there. The compiler checks that it saves nothing.
- **Moving a unit.** A move is saved only if the new design takes every entry of that unit's log, in order. The same transaction also asks for the unit's mark to be withdrawn. Only adding and moving can write to a unit's serial or design.
- **Groups.** Tracing follows all that's in place, and nothing else. Every pin is listed once, in one group, and two pins share a group exactly when a path joins them. No group is empty or has a pin that doesn't exist.
- **Faults.** A group is reported as an accidental join exactly when it has two pins that no net holds together. It comes once, with just the links that run between such pins. A net is reported as broken exactly when two of its pins aren't joined. It comes once, with the pieces that it's really in.
- **Marking.** The check on supplies passes exactly when no two that the design lists are connected. A mark is saved only if its unit passed that check in the same transaction, and it records that unit's log length and its design's revision. Only marking and withdrawing can write to a mark. A short that's shown is a real one, in the unit that was asked about.
- **Staying ready.** A mark counts exactly when the log's length and the design's revision are still the same, and the log has room for another change. A unit whose mark counts has no two supplies connected. That proof (src/proofs/ready.stet) assumes the database's rules below, such as that no mark outlasts a move.
- **Comparing.** Two units' pins are matched exactly when their names are the same. The pairs are exactly those that are joined in one unit and not in the other. They're found in order, with none repeated or skipped, starting just after the pair that `after` names. That a page's `next` names its last pair is only tested. A `next` is accepted exactly when it's for the same two units, in the same order, and each still has the same total of changes and moves.

### Checked at run time
- On every call: a path that's shown is made of the unit's own links, and leads from the one pin to the other.
- In every write's own transaction: a stored token is still its account's newest, and it's locked until the commit.
- At every commit, the database refuses:
  - to alter or delete a logged change, or to leave a gap in a log
  - to alter or delete a rework
  - to alter a design's hardware
  - to move a unit that still has a mark, to move one without raising its count of moves, or to lower that count
  - to change nets or supplies without raising the revision, or to lower a revision
  - to save a mark whose log length or revision isn't its unit's
  - to store a token for account 1, or to give a new account a name that another has

### Only tested
Much of this is tested by doing the same things to the server and to a plain model (src/bench.tests and src/workshop.tests), on generated two-board designs and on a fixed tour of every kind of change and step, and of moves.
- that a valid design is accepted and a faulty one refused, and that a saved log can always be replayed
- that each SQL statement reads and writes the right rows, including through crashes, retries and calls at the same time
- that an edit of the present revision is made, and raises it exactly when the nets or supplies differ, and that entering a design alters no other
- that withdrawing a mark removes it and saves none
- that a repeated mark changes nothing, and that no repeat shows a mark that has ended
- that the routes for groups, continuity, faults and differences trace the units that were asked for, and that faults are judged by the design's nets
- that a path is always found for joined pins, and is a shortest one
- arranging the answers into replies: naming the pins and nets, saying which unit a pair is joined in, and cutting a page to its `limit` with the right `next`
- that a page reads both units at one moment, and whether a cursor that isn't taken gets 400 or 409
- which reworks can be entered, which refusal applying or previewing one gets, and which wire's number a `remove_wire` step logs
- that a rework's entries are saved together or not at all, with none between them, through crashes and calls at the same time
- a rework's status in a unit that's read back, and a preview's `checks`
- that a preview's faults and path are, word for word, those that the unit shows once the rework is applied
- that a move whose log fits is made, to the design that was sent, which refusal any other gets, and a refusal's `number`
- that a move alters no other unit, and that one to the unit's own design changes nothing
- that a log still fits its design when a move and a change or a rework arrive at once
- which names a new account may have, and that older accounts keep theirs
- that a replaced token stops working, and saves nothing on any route, even partway through a request
- that a build from before moves doesn't start, and that `GET /healthz` follows the database through outages
- who may use each route, and the largest sizes (test/largest.py and slow/full_logs.sh, which need `psql`)
