# Init Sequence Revision Service

A display factory brings up each panel by sending its controller an *init sequence*: a reset, some
register writes, sleep-out, a wait, and then display-on. Each panel model has a *base* sequence, and
a production batch often needs a *patch* to it, such as new gamma values or a longer delay. A wrong
patch could make good panels fail their tests.

This HTTP service keeps the bases and the patches in Postgres. Engineers post patches, and it
accepts one only if the result still wakes the panel properly. Test stations on the line then fetch
their batch's sequence, which is the base with the batch's accepted patches applied in order.

Start with the example. After it come [the checks](#the-checks),
[what's proved](#whats-proved-and-whats-only-tested) and [the limits](#limits).

## From an empty database to a station's fetch
You need Stet, Postgres 14 or later, curl and Python 3. In this folder, build the server and start
it on 127.0.0.1:8080. If DATABASE_URL isn't set, `with-database` starts a Postgres for it, which is
empty the first time. The server creates its own tables and its first account.

    stet build
    export ADMIN_NAME=admin ADMIN_PASSWORD='choose a long password'
    kit/bin/with-database tmp/main > server.log 2>&1 &
    curl -fs --retry 30 --retry-delay 1 --retry-all-errors 127.0.0.1:8080/healthz

Log in as that admin. The two shell functions keep the rest short.

    field() { python3 -c "import json, sys; print(json.load(sys.stdin)['$1'])"; }
    post() { curl -sw '\n' "127.0.0.1:8080$1" -H "Authorization: Bearer $TOKEN" --json "$2"; }
    TOKEN=$(curl -s 127.0.0.1:8080/login \
      --json '{"name": "admin", "password": "choose a long password"}' | field token)

Add a model, and a batch of it. Each step has a name, and is a command or a delay. Codes and data
are bytes in decimal, so sleep-out (0x11) is 17 and display-on (0x29) is 41. The model's *timing
table* says which commands need a delay after them.

    post /models '{"name": "TFT-240",
      "timing": [{"after_code": 1, "min_ms": 5}, {"after_code": 17, "min_ms": 120}],
      "steps": [
        {"type": "command", "name": "reset", "code": 1},
        {"type": "delay", "name": "reset_wait", "ms": 5},
        {"type": "command", "name": "gamma", "code": 224, "data": [15, 31, 28]},
        {"type": "command", "name": "sleep_out", "code": 17},
        {"type": "delay", "name": "wake_wait", "ms": 120},
        {"type": "command", "name": "display_on", "code": 41}]}'
    post /batches '{"model_id": 1, "name": "week 1"}'

Patch the batch. A patch is a list of edits. Each has a `target`, which is a step's name, and an
`op`, which is `replace`, `insert_before`, `insert_after` or `remove`. All but `remove` have a
`step`. The first patch here is accepted as revision 1. The second would wait too briefly, so it's
refused and changes nothing.

    post /batches/1/patches '{"note": "warmer gamma", "edits": [{"op": "replace", "target": "gamma",
      "step": {"type": "command", "name": "gamma", "code": 224, "data": [14, 30, 27]}}]}'
    # {"revision":1}

    post /batches/1/patches '{"edits": [{"op": "replace", "target": "wake_wait",
      "step": {"type": "delay", "name": "wake_wait", "ms": 20}}]}'
    # {"error":"delay_too_short","message":"wake_wait has to wait at least 120 ms after sleep_out","step":"wake_wait"}

Add a station, issue its key, and fetch the sequence as the station does.

    post /stations '{"name": "line 1", "batch_id": 1}'
    KEY=$(post /stations/1/key '{"password": "choose a long password"}' | field key)
    curl -s 127.0.0.1:8080/station/sequence -H "Authorization: Bearer $KEY"
    # {"model":"TFT-240","batch":"week 1","batch_id":1,"revision":1,"steps":[…],"timing":[…]}

Those steps have the new gamma values, and still wait 120 ms. The later examples go on from here.
When you've finished, `kill $!` stops the server.

## The checks
A base, and the sequence that a patch leaves, has to pass all of these:
- It has exactly one sleep-out (0x11) and one display-on (0x29), and sleep-out comes first.
- Each delay that the timing table requires comes right after its command, and is long enough.
- Nothing *leaves the panel dark*. No reset (0x01) or sleep-in (0x10) follows sleep-out, and no
  display-off (0x28) follows display-on.
- No two steps have one name.

The checks know those five commands by their codes alone, whatever data follows. A controller with
[vendor pages](#a-model-with-vendor-pages) has three more checks.

A base or a patch that fails a check gets 422, with one of these as its `error`:

| `error` | `step` names |
|-|-|
| `bad_page_select` | The earliest select whose data isn't the prefix and one byte |
| `page_changed` | The earliest command in the new sequence that the patch moved to another page |
| `no_sleep_out`, `no_display_on` | The step that the patch removed or replaced. For a base, it's left out |
| `second_sleep_out`, `second_display_on` | The extra one: the patch's, or a later one if neither was there before |
| `display_on_before_sleep_out` | The display-on |
| `reset_after_sleep_out` | The reset, even if the patch moved another step past it |
| `sleep_in_after_sleep_out` | The sleep-in, likewise |
| `display_off_after_display_on` | The display-off, likewise |
| `ends_on_vendor_page` | The last select |
| `delay_missing` | The command that needs the delay |
| `delay_too_short` | The delay |
| `unknown_step` | The target that isn't there |
| `name_taken` | The name that two steps would have |

## What's proved, and what's only tested
**These are proved,** for every base, timing table and patch, with vendor pages or without:
- A station is never sent a sequence whose order, delays or selects are wrong, or that leaves the
  panel dark, whatever is stored or cached. That holds because it's checked on every call, against
  the timing table and the pages in that reply. The same goes for `GET /batches/:id/sequence`.
- A sequence that passes turns the display on only after sleep-out and any wait that the table asks
  for. The panel then stays awake and on, as far as the five commands decide that, and is left on
  its standard page.
- Merging gives the base with exactly the patches that it's given, applied in order.
- A patch is added whole, as the next revision, or it changes nothing.
- A base or a patch that fails a check is refused, and one that passes them all, within the
  limits, is accepted. A patch's edits also have to apply, and its batch has to be undamaged.
- No single patch moves a write that keeps its name to another page.
- A refusal gives a rule that's really broken, and names the step that the table above says.
- A [copy](#starting-from-another-batch) has all of its source's patches, with the same edits and
  notes. The checks allow it just when it meets the rules in that section. So a patch's write stays
  on its page, and a step that the revised base changed stays changed.
- A batch is [held](#held-and-damaged-batches) just when its only fault is that it leaves the panel
  dark.
- Every route but `POST /login` and `GET /healthz` asks for a session or a key.

The proofs are about the steps, tables and patches that the checks are given. They don't see what a
SQL statement finds or changes, and they trust the libraries for locking, caching, signing in and
HTTP.

**These are only tested:**
- That the right rows are loaded and saved, so that a station gets its own batch with all of its
  patches, and that a route replies with the checks' answer. The tests compare the server with a
  slow, plain version of it, over drawn patches, copies, moves and restarts.
- That a patch shows at once on every server, and that a patch or a copy is saved whole and once,
  despite races, crashes, lost replies and retries.
- That the database refuses to change a base, a batch's model or an accepted patch.
- That a station gets no patch that was accepted after it moved or its key ended.
- That waiting patches hold up nothing else, and aren't saved once their session has ended.
- Who may call what, how accounts and admins work, and that no key, session token or password is
  stored or logged as it was sent.
- That `GET /healthz` follows the database, and that an earlier version's rows still open.
- The JSON, the statuses, a refusal's wording, which of several faults it gives, lists, and the
  limits on a request.

## Limits
| What | Limit | Past it |
|-|-|-|
| A sequence | 2,000 steps | 400 for a base, and 409 `too_many_steps` for a patch or a copy |
| A batch | 100 patches, counting copied ones | 409 `too_many_patches` |
| A patch | 1 to 500 edits, and a note of 1,000 bytes | 400 |
| A timing table | 256 rows | 400 |
| A command's data | 4,096 bytes | 400 |
| A delay | 1 ms to 10 minutes | 400 |
| A name | 1 to 100 bytes, or to 64 for an account | 400 |
| A request's body | 1 MiB for a model, and otherwise 64 KiB | 413 |

A full batch can't be corrected, even if it's held, so its stations have to move to a new one. A
model can't be changed either, so a revised base is a new model.

**What the checks don't catch:**
- Nothing checks that a model's timing table and `page_select` are right for its controller.
- No reset is required. One before sleep-out is accepted even after register writes, which the
  controller then forgets.
- A model has one select code. A controller that obeys the five commands on every page must be
  described without `page_select`.
- A patch is only compared with the revision just before it. So a write can change page if it's
  renamed, or if one patch removes it and another puts it back.
- A copy matches steps by name alone. So if a patch inserts a write that the new base has under
  another name, it's sent twice.
- What's already stored isn't checked again for repeated names or moved writes. Copies that an
  earlier version made are still served, and were never compared with their source.

**What can make a request wait:**
- Each server works on two patches at a time, and engineers take turns. A patch that has waited 20 s
  for its turn gets 503, and isn't saved.
- A request has 30 s. If a server freezes during a patch, other patches can wait that long for it,
  and so does ending any session of that patch's author. If that author then sends many writes,
  stations on the server that gets them can wait too. There's no limit on an engineer's writes at
  once.
- The largest batches take up to 1.4 s to patch or to merge, and keep a core for that long. So other
  requests can wait a few seconds if many are fetched at once, as after a restart.
- Copying a full batch takes up to 2 s and about 100 MB, and to another model, one merge longer.
  Copies don't queue, so that memory adds up if many are made at once.

## A model with vendor pages
Some controllers keep their registers on several pages, and only obey the five commands on the
*standard* one. An ILI9881C goes to page 3 on 0xFF 0x98 0x81 0x03, and 0x11 is then just a register.
Its model says so with `page_select`.

    post /models '{"name": "ILI",
      "page_select": {"code": 255, "prefix": [152, 129], "standard": 0},
      "timing": [{"after_code": 17, "min_ms": 120}, {"after_code": 41, "page": 3, "min_ms": 10}],
      "steps": [
        {"type": "command", "name": "to_gip", "code": 255, "data": [152, 129, 3]},
        {"type": "command", "name": "gip_11", "code": 17, "data": [0]},
        {"type": "command", "name": "gip_29", "code": 41, "data": [0]},
        {"type": "delay", "name": "settle", "ms": 10},
        {"type": "command", "name": "to_standard", "code": 255, "data": [152, 129, 0]},
        {"type": "command", "name": "sleep_out", "code": 17},
        {"type": "delay", "name": "wake_wait", "ms": 120},
        {"type": "command", "name": "display_on", "code": 41}]}'
    post /batches '{"model_id": 2, "name": "week 1"}'
    post /batches/2/patches '{"edits": [{"op": "remove", "target": "to_gip"}]}'
    # {"error":"page_changed","message":"gip_11 would move from page 3 to page 0","step":"gip_11"}

- A sequence begins on the `standard` page, and has to end there. On any page, a command with that
  `code` is a *select*. Its data is the `prefix` and one more byte, the page, which lasts until the
  next select. The prefix has up to 8 bytes, and is empty by default.
- Reset, sleep-in, sleep-out, display-off and display-on count only on the standard page. `code`
  can't be one of theirs (400).
- A timing row with a `page` applies only there. One without applies only on the standard page,
  except that a row for the select's code applies to every select. That row can't have a `page`, and
  nor can any row of a model without `page_select` (400).
- A patch can't move a command other than a select to another page. To move a write on purpose, give
  it a new name.
- `GET /models/:id` and both sequence routes give `page_select`, if the model has one.

## Starting from another batch
With `from_batch`, a new batch is a *copy*: it starts with each patch that its *source* has at that
moment. The source may be of any model.

    post /batches '{"model_id": 1, "name": "week 2", "from_batch": 1}'
    # {"id":3,"model_id":1,"name":"week 2","from_batch":1,"revision":1}

    post /batches '{"model_id": 2, "name": "week 2", "from_batch": 1}'
    # {"error":"unknown_step","message":"at revision 1, no step is named gamma","step":"gamma"}

- The copies keep their order, `edits` and `note`, and `revision` is how many there are. Their
  `author` and `accepted_at` say who made the new batch, and when.
- Each is checked against the new batch's model, as a posted patch is. If one fails, the request
  gets that 422 or 409, and makes no batch. The one difference is that only the last has to leave
  the panel lit, so a [held batch](#held-and-damaged-batches) can be copied once it's mended.
- After that it's an ordinary batch, and a patch to either never shows in the other.
- A `from_batch` that doesn't exist gets 404, and one that's null or isn't a whole number gets 400.

### Copying to a revised model
If every patch passes, the new batch's sequence is compared with its source's. Only their last
revisions count. The first of these that applies gives a 422, and no batch is made:

| `error` | The rule | `step` names |
|-|-|-|
| `page_changed` | Each command that a patch inserted, or gave as a replacement, is on the page that it has in the source | The earliest that isn't |
| `base_differs` | Where both bases have a step of one name, and they differ at all, the sequence still has the new base's step, exactly | The earliest in the new base that's changed or gone |

A command that's a select in either model may be on any page. The two standard pages count as one
page, whatever their numbers, and match no vendor page. A source that's damaged has no
sequence to compare, so it gets 500 here. None of this refuses a copy within one model.

After a refusal, start a batch without `from_batch`, and post the patches that you still want.

## Routes
| Who | Route | Body, or what it returns |
|-|-|-|
| A station | `GET /station/sequence` | Its batch's merged sequence |
| An engineer | `POST /models` | `name`, `steps`, `timing`, and optionally `page_select` |
| | `GET /models`, `GET /models/:id` | The models, or one's base, timing table and `page_select` |
| | `POST /batches` | `model_id`, `name`, and optionally `from_batch` |
| | `GET /batches` | The batches, or with `?model_id=` one model's. A copy has its `from_batch` |
| | `POST /batches/:id/patches` | `edits`, and optionally a `note` |
| | `GET /batches/:id/patches` | The accepted patches, in order |
| | `GET /batches/:id/sequence` | What the batch's stations get |
| | `POST /stations` | `name`, `batch_id` |
| | `GET /stations` | The stations |
| | `PUT /stations/:id/batch` | `batch_id` |
| | `POST /stations/:id/key` | The engineer's `password`. The reply shows the new `key`, once |
| | `GET /stations/:id/key` | Who issued it, and when it was last used |
| | `DELETE /stations/:id/key` | Revokes it |
| | `GET /engineers` | The accounts, whose ids are patches' authors. `shut` is true if one is disabled |
| | `POST /password` | `old_password`, `password`. The reply has a new `token` |
| | `POST /logout` | Ends the session |
| An admin | `POST /engineers` | `name`, `password` |
| | `DELETE /engineers/:id` | Disables an engineer or an earlier admin |
| Anyone | `POST /login` | `name`, `password`. The reply has a `token` |
| | `GET /healthz` | 200 if this server can reach its database, and otherwise 503 |

Lists of models, batches, patches and stations come in pages: pass a reply's `next` as `?after=`. To
retry a patch or a copy safely, send it with an `Idempotency-Key` header.

## Running it in production
Build it with `stet release`, and set DATABASE_URL to its database, as in
`postgres://localhost/panels`. Any number of servers can share one. Set HOST or PORT to change where
it listens, and HOSTS to the names that it answers to. Have the load balancer ask `GET /healthz`.
That gives 503 within 10 s of the server losing its database, and 200 within 10 s of getting it
back.

### Replacing an admin
To replace an admin, start the server with a new ADMIN_NAME and ADMIN_PASSWORD. The new admin
outranks every earlier one, and can disable them with `DELETE /engineers/:id`. An account's `role`
is its rank: 0 for an engineer, 1 for the first admin, and higher for each later one.

**The new name has to differ by more than its case** from every account's, even a disabled one's. If
there's an `admin`, `ADMIN_NAME=Admin` adds nobody and gives no warning, and the old password still
works. So log in as the new admin to be sure. NOTES.md has the rules for an account's name.

### Held and damaged batches
An earlier version accepted sequences that leave the panel dark. They stay as they were stored, but
such a batch is *held*. Its stations, and `GET /batches/:id/sequence`, get 409 with the `error`,
`message` and `step` that a patch would have got, and no steps.

Its model and its patches can still be read, and stations can be moved to it and from it. A model
whose base has the fault can still get new batches, which are held too if they start with no
patches. A patch to a held batch is judged by the sequence that it leaves, like any other, and one
that's accepted ends the hold at once.

A batch is *damaged* if its rows were changed by hand, so that its patches don't apply, or its
order, delays or selects are wrong. Its stations get 500, as does any patch to it, though they may
get its earlier, cached sequence for up to an hour first.

### Older versions
Don't run a version from before ranks and held batches on an upgraded database. It would serve the
held sequences, and give a new admin the lowest admin's rank. Nor should a version from before
vendor pages run once a model has `page_select`. It would ignore the pages, and either answer 500 or
accept patches that move a write.

## Finding your way in the code
NOTES.md has the rules that must always hold, and the finer points that this page leaves out. Each
row's files read best in the order given.

| For | Read, in src/ |
|-|-|
| What a model is made of | sequence, fault, vendor_pages, timing_table |
| What a sequence has to pass, and why | rules, checks, harms |
| Judging a patch | patch, refusal, revision |
| Judging a copy | comparison, copies |
| Tables, and who may reach them | database, access, patch_rows |
| What the routes share | storable, replies |
| The routes | main, models, merged, patches, batches, stations, station_keys, engineers |

A module's own tests are beside it. Those that call the server are in src/scenes, with a file for
each subject, and what they share is in src/scenes/helpers and src/samples.tests. src/plain.tests is
the slow, plain version. The scripts in test/ run two real servers, and some need psql.

To check a change, run `stet prove --thorough` and then `stet test --thorough --scripts`.
slow/full_batch.sh times the largest batch.
