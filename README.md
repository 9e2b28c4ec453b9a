# Init Sequence Revision Service

An HTTP service on Postgres that stores each panel model's base init sequence, with patches for each
production batch. It accepts a patch only if the merged sequence still has one sleep-out, then one
display-on, every delay that the model's timing table requires, and nothing that leaves the panel
dark. If the controller has vendor pages, it's checked page by page. Test stations fetch their
batch's merged sequence with their own keys. NOTES.md has the finer rules.

## Running it
Build it with `stet build`, which writes tmp/main, or for production with `stet release`. It needs
Postgres 14 or later, and creates its own tables. Any number of copies can share the database.

    export DATABASE_URL=postgres://localhost/panels
    export ADMIN_NAME=admin ADMIN_PASSWORD='choose a long password'
    tmp/main

It listens on 127.0.0.1:8080, unless you set HOST or PORT. When you deploy it, set HOSTS to the
names that it answers to, and have the load balancer ask `GET /healthz`. That gives 503 within 10 s
of the server losing its database, and 200 within 10 s of getting it back.

To replace an admin, start the server with a new ADMIN_NAME and ADMIN_PASSWORD. The new admin
outranks every earlier one, and can disable them with `DELETE /engineers/:id`. An account's `role`
is its rank: 0 for an engineer, 1 for the first admin, and higher for each later one.

**The new name has to differ by more than its case** from every account's, even a disabled one's. If
there's an `admin`, `ADMIN_NAME=Admin` adds nobody and gives no warning, and the old password still
works. So log in as the new admin to be sure. NOTES.md has the rules for an account's name.

Don't run a version from before ranks and held batches on an upgraded database. It would serve the
held sequences, and give a new admin the lowest admin's rank. Nor should a version from before
vendor pages run once a model has `page_select`. It would ignore the pages, and either answer 500 or
accept patches that move a write.

## An example
Log in, and add a model and a batch. Codes and data are bytes in decimal, so sleep-out (0x11) is 17
and display-on (0x29) is 41.

    field() { python3 -c "import json, sys; print(json.load(sys.stdin)['$1'])"; }
    post() { curl -s "127.0.0.1:8080$1" -H "Authorization: Bearer $TOKEN" --json "$2"; }
    TOKEN=$(curl -s 127.0.0.1:8080/login \
      --json '{"name": "admin", "password": "choose a long password"}' | field token)

    post /models '{"name": "TFT-240",
      "timing": [{"after_code": 1, "min_ms": 5}, {"after_code": 17, "min_ms": 120}],
      "steps": [
        {"type": "command", "name": "reset", "code": 1},
        {"type": "delay", "name": "reset_wait", "ms": 5},
        {"type": "command", "name": "gamma", "code": 224, "data": [15, 31, 28]},
        {"type": "command", "name": "sleep_out", "code": 17},
        {"type": "delay", "name": "wake_wait", "ms": 120},
        {"type": "command", "name": "display_on", "code": 41}]}'
    post /batches '{"model_id": 1, "name": "week 1"}'

A patch is a list of edits. Each has a `target`, which is a step's name, and an `op`, which is
`replace`, `insert_before`, `insert_after` or `remove`. All but `remove` have a `step`.

    post /batches/1/patches '{"note": "warmer gamma", "edits": [{"op": "replace", "target": "gamma",
      "step": {"type": "command", "name": "gamma", "code": 224, "data": [14, 30, 27]}}]}'
    # {"revision":1}

    post /batches/1/patches '{"edits": [{"op": "replace", "target": "wake_wait",
      "step": {"type": "delay", "name": "wake_wait", "ms": 20}}]}'
    # {"error":"delay_too_short","message":"wake_wait has to wait at least 120 ms after sleep_out","step":"wake_wait"}

Add a station, issue its key, and fetch the sequence as the station does.

    post /stations '{"name": "line 1", "batch_id": 1}'
    KEY=$(post /stations/1/key '{"password": "choose a long password"}' | field key)
    curl -s 127.0.0.1:8080/station/sequence -H "Authorization: Bearer $KEY"
    # {"model":"TFT-240","batch":"week 1","batch_id":1,"revision":1,"steps":[…],"timing":[…]}

## A model with vendor pages
An ILI9881C goes to page 3 on 0xFF 0x98 0x81 0x03, and 0x11 is then just a register. Its model says
so with `page_select`.

    post /models '{"name": "ILI",
      "page_select": {"code": 255, "prefix": [152, 129], "standard": 0},
      "timing": [{"after_code": 17, "min_ms": 120}, {"after_code": 41, "page": 3, "min_ms": 10}],
      "steps": [
        {"type": "command", "name": "to_gip", "code": 255, "data": [152, 129, 3]},
        {"type": "command", "name": "gip_11", "code": 17, "data": [0]},
        {"type": "command", "name": "gip_29", "code": 41, "data": [0]},
        {"type": "delay", "name": "settle", "ms": 10},
        {"type": "command", "name": "to_standard", "code": 255, "data": [152, 129, 0]},
        {"type": "command", "name": "sleep_out", "code": 17},
        {"type": "delay", "name": "wake_wait", "ms": 120},
        {"type": "command", "name": "display_on", "code": 41}]}'
    post /batches '{"model_id": 2, "name": "week 1"}'
    post /batches/2/patches '{"edits": [{"op": "remove", "target": "to_gip"}]}'
    # {"error":"page_changed","message":"gip_11 would move from page 3 to page 0","step":"gip_11"}

- A sequence begins on the `standard` page, and has to end there. On any page, a command with that
  `code` is a *select*. Its data is the `prefix` and one more byte, the page, which lasts until the
  next select. The prefix has up to 8 bytes, and is empty by default.
- Reset, sleep-in, sleep-out, display-off and display-on count only on the standard page. `code`
  can't be one of theirs (400).
- A timing row with a `page` applies only there. One without applies only on the standard page,
  except that a row for the select's code applies to every select. That row can't have a `page`, and
  nor can any row of a model without `page_select` (400).
- A patch can't move a command other than a select to another page. To move a write on purpose, give
  it a new name.
- `GET /models/:id` and both sequence routes give `page_select`, if the model has one.

**The limit:** a model has one select code. A controller that obeys the five commands on every page
must be described without `page_select`.

## Starting from another batch
With `from_batch`, a new batch starts with a copy of each patch that the other has at that moment.
The other may be of any model.

    post /batches '{"model_id": 1, "name": "week 2", "from_batch": 1}'
    # {"id":3,"model_id":1,"name":"week 2","from_batch":1,"revision":1}

    post /batches '{"model_id": 2, "name": "week 2", "from_batch": 1}'
    # {"error":"unknown_step","message":"at revision 1, no step is named gamma","step":"gamma"}

- The copies keep their order, `edits` and `note`, and `revision` is how many there are. Their
  `author` and `accepted_at` say who made the new batch, and when. They count toward its limit of
  100 patches.
- Each is checked against the new batch's model, as a posted patch is. If one fails, the request
  gets that 422 or 409, and makes no batch. The one difference is that only the last has to leave
  the panel lit, so a [held batch](#held-batches) can be copied once it's mended.
- After that it's an ordinary batch, and a patch to either never shows in the other.
- A `from_batch` that doesn't exist gets 404, and one that's null or isn't a whole number gets 400.

### Copying to a revised model
If every patch passes, the new batch's sequence is compared with `from_batch`'s. Only their last
revisions count. The first of these that applies gives a 422, and no batch is made:

| `error` | The rule | `step` names |
|-|-|-|
| `page_changed` | Each command that a patch inserted, or gave as a replacement, is on the page that it has in `from_batch` | The earliest that isn't |
| `base_differs` | Where both bases have a step of one name, and they differ at all, the sequence still has the new base's step, exactly | The earliest in the new base that's changed or gone |

A command that's a select in either model may be on any page. The two standard pages count as one
page, whatever their numbers, and match no vendor page. A `from_batch` that's damaged has no
sequence to compare, so it gets 500 here. None of this refuses a copy within one model.

After a refusal, start a batch without `from_batch`, and post the patches that you still want.

**The limits:** steps are matched by name alone. So if a patch inserts a write that the new base has
under another name, it's sent twice. Copies that an earlier version made are still served, and were
never compared.

## Routes
| Who | Route | Body, or what it returns |
|-|-|-|
| A station | `GET /station/sequence` | Its batch's merged sequence |
| An engineer | `POST /models` | `name`, `steps`, `timing`, and optionally `page_select` |
| | `GET /models`, `GET /models/:id` | The models, or one's base, timing table and `page_select` |
| | `POST /batches` | `model_id`, `name`, and optionally `from_batch` |
| | `GET /batches` | The batches, or with `?model_id=` one model's. A copy has its `from_batch` |
| | `POST /batches/:id/patches` | `edits`, and optionally a `note` |
| | `GET /batches/:id/patches` | The accepted patches, in order |
| | `GET /batches/:id/sequence` | What the batch's stations get |
| | `POST /stations` | `name`, `batch_id` |
| | `GET /stations` | The stations |
| | `PUT /stations/:id/batch` | `batch_id` |
| | `POST /stations/:id/key` | The engineer's `password`. The reply shows the new `key`, once |
| | `GET /stations/:id/key` | Who issued it, and when it was last used |
| | `DELETE /stations/:id/key` | Revokes it |
| | `GET /engineers` | The accounts, whose ids are patches' authors. `shut` is true if one is disabled |
| | `POST /password` | `old_password`, `password`. The reply has a new `token` |
| | `POST /logout` | Ends the session |
| An admin | `POST /engineers` | `name`, `password` |
| | `DELETE /engineers/:id` | Disables an engineer or an earlier admin |
| Anyone | `POST /login` | `name`, `password`. The reply has a `token` |
| | `GET /healthz` | 200 if this server can reach its database, and otherwise 503 |

Lists of models, batches, patches and stations come in pages: pass a reply's `next` as `?after=`. To
retry a patch or a copy safely, send it with an `Idempotency-Key` header.

A base or a patch that fails a check gets 422, with one of these as its `error`:

| `error` | `step` names |
|-|-|
| `bad_page_select` | The earliest select whose data isn't the prefix and one byte |
| `page_changed` | The earliest command in the new sequence that the patch moved to another page |
| `no_sleep_out`, `no_display_on` | The step that the patch removed or replaced. For a base, it's left out |
| `second_sleep_out`, `second_display_on` | The extra one: the patch's, or a later one if neither was there before |
| `display_on_before_sleep_out` | The display-on |
| `reset_after_sleep_out` | The reset, even if the patch moved another step past it |
| `sleep_in_after_sleep_out` | The sleep-in, likewise |
| `display_off_after_display_on` | The display-off, likewise |
| `ends_on_vendor_page` | The last select |
| `delay_missing` | The command that needs the delay |
| `delay_too_short` | The delay |
| `unknown_step` | The target that isn't there |
| `name_taken` | The name that two steps would have |

The checks know five commands: reset (0x01), sleep-in (0x10), sleep-out (0x11), display-off (0x28)
and display-on (0x29). On the standard page the code alone decides, whatever data follows. A model
without `page_select` has no other page.

### Held batches
An earlier version accepted sequences that leave the panel dark. They stay as they were stored, but
a batch whose merged sequence has one of those three faults is held. Its stations, and
`GET /batches/:id/sequence`, get 409 with that `error`, a `message` and `step`, and no steps.

Its model and its patches can still be read, and stations can be moved to it and from it. A model
whose base has the fault can still get new batches, which are held too if they start with no
patches. A patch to a held batch is judged by the sequence that it leaves, like any other, and one
that's accepted ends the hold at once.

## What's proved, and what's tested
**Proved,** for every sequence, timing table, `page_select` and patch. The five commands count only
on the standard page, and a timing row only where it applies.
- A sequence passes the checks if, and only if, all of these hold:
  - *Selects:* each one's data is the prefix and one byte.
  - *Order:* it has exactly one sleep-out and one display-on, and sleep-out comes first.
  - *Lit panel:* no reset or sleep-in follows sleep-out, and no display-off follows display-on.
  - *Last page:* it ends on the standard page.
  - *Timing:* each delay that the table requires comes right after its command, and is long enough.
- In a sequence that passes, display-on comes after sleep-out and any wait that the table asks for
  after that. From then on the panel is awake and on, as far as the five commands decide that. The
  last select, if there is one, has the standard page's bytes.
- For a model without `page_select`, the code alone decides what a command is and which rows apply,
  and no rule about pages refuses anything.
- A base of up to 2,000 steps is accepted if, and only if, it passes and no two of its steps have
  one name. No patch can then give two steps one name. A longer base never reaches the checks.
- Merging gives the base with exactly the patches that it's given, applied in order.
- A posted patch is accepted if, and only if, its edits apply, and the result passes, moves no
  write, and is within 2,000 steps and 100 patches. The sequence before it has to pass too, but may
  leave the panel dark. An accepted patch is added whole as the next revision, and the earlier ones
  are left alone. A refused one changes nothing.
- Patches can be copied onto a base if, and only if, each in turn meets those conditions there,
  except that only the last has to leave the panel lit, and the batch that they come from is
  undamaged, and both [rules for a revised model](#copying-to-a-revised-model) hold. The copies are
  then all of those patches and no more, with the same revisions, edits and notes.
- So in a copy's last revision, a write that has the name of a patch's step is on the page that it
  has in `from_batch`, and each step that the revised base changed is there as that base has it.
  Between equal bases, neither rule refuses anything. If a base that was stored by hand has two
  steps with one name, only the first one's page is compared.
- "Moves no write" means that a command which keeps its name through one patch, and isn't a select,
  stays on its page. It compares a revision only with the one just before it, on the same base. So a
  command can change page if it's renamed, or if one patch removes it and another puts it back.
- When a check refuses a base, a patch or a copy, the rule that it gives is really broken, at the
  step that the tables above say. For a patch or a copy it always names a step. For a copy it gives
  the first patch that fails, or if none does, `page_changed` before `base_differs`. Of two
  sleep-outs or display-ons, it never names the one that was already there, if the base's names are
  unique. Of several steps that leave the panel dark, it names the earliest.
- A merged sequence that passes the other checks is held if, and only if, it leaves the panel dark.
  The reason that's found is the earliest step that does so, and the rule that it breaks.

**Proved of the routes:**
- A station, or `GET /batches/:id/sequence`, is only sent a sequence that passes the checks, against
  the timing table and `page_select` in that reply, whatever is stored or cached. That's because
  it's checked on every call, as below.
- A station's fetch asks the cache for the batch that was looked up for that station.
- A freshly merged sequence has the `batch_id` that was asked for, and its `revision` is the number
  of patches that went into it.
- Saving a posted patch succeeds only if it was accepted, and the cache was told to end its batch's
  entry.
- A request with `from_batch` makes a batch only if the copies passed the checks, and the call that
  saves them succeeded. One without `from_batch` has nothing to copy.
- Every route but `POST /login` and `GET /healthz` asks for a session or a key.

**Where the proofs stop:** they're about the steps, tables and patches that the checks are given.
It's only tested that those are the ones that were posted or stored, all of them, and that a route
replies with the checks' answer. The proofs don't see what a SQL statement finds or changes, and
they trust the libraries for locking, caching, signing in and HTTP. Nothing checks that a model's
timing table and `page_select` are right for its controller.

**Checked at run time:** a sequence's selects, order, last page and timing are checked again
whenever it's read from the database or the cache. A cache entry that fails is ignored and merged
again. A base or a patch that was stored by hand and fails gives its stations a 500, though they may
get the batch's earlier, cached sequence for up to an hour first. A step that leaves the panel dark
is looked for just before each reply. Stored names aren't checked again, and nor is whether a stored
patch moved a write. The database refuses to change a base, its timing table or `page_select`, or a
batch's model, or to change or delete a patch.

**Only tested:**
- Loading and saving the right rows, and ending the right cache entry. The server is compared with a
  plain version (src/plain.tests) over drawn patches to five batches of four models and to copies of
  them, as stations move, keys change and the server restarts.
- That a copy starts from all of `from_batch`'s patches, is checked against its own model and
  `from_batch`'s, has the right author and time, is saved whole or not at all, and leaves the
  original alone. The tests include races, crashes, retries and a stream of other patches.
- Locking, and that a patch shows at once on every copy of the server. The tests include races,
  crashes and lost replies, and test/racing_patches.py races two real servers.
- That a fetch which races a move or the end of its key gets no later patch.
- That waiting patches hold up nothing else and all get through, and that requests survive a core
  that's busy for seconds (test/busy_core.py, which needs psql).
- That ending a waiting patch's session doesn't wait, and that the patch isn't then saved.
  test/frozen_server.py, which also needs psql, freezes a real server at each step of a patch.
- That `GET /healthz` follows a database that refuses connections, drops them or goes silent.
  test/lost_database.py cuts off one of two real servers.
- That rows like an earlier version's still open, and what a held batch's routes answer.
- Accounts' names, admins' ranks, and who can disable whom. The tests include admins from before
  there were ranks, and test/new_admins.py starts two real servers at once with new names.
- Who may call what, that a station or a stranger can't tell that another batch was patched, and
  that no key, session token or password is stored or logged as it was sent.
- Which rows and which `page_select` get 400, and that a model without pages, or a batch without
  `from_batch`, has no new fields.
- Reading and writing JSON, statuses, a refusal's wording, which kind of fault it gives first, a
  list's pages, and the other limits in NOTES.md.

The full batch in slow/full_batch.sh takes up to 0.8 s to patch and 0.6 s to merge, with pages or
without. One whose names have 100 bytes takes up to 1.4 s. A merge keeps a core for that long, so
other requests can wait a few seconds if many such batches are fetched at once, as after a restart.
Copying a full batch takes up to 2 s and about 100 MB, and to another model, one merge longer.
Copies don't queue, so that memory adds up if many are made at once.
