# Notes

## Rules that must always hold
Reset, sleep-in, sleep-out, display-off and display-on count only on the standard page, here and
below. On any other page, their codes are ordinary registers.

1. A station never receives a sequence that fails one of these checks, whenever it was stored:
   - It has exactly one sleep-out and one display-on, and sleep-out comes first.
   - Every delay that the model's timing table requires after a command is there, and is at least as
     long as the table says.
   - No reset or sleep-in follows sleep-out, and no display-off follows display-on. They're allowed
     earlier.
   - Each select's data is the prefix and one byte, and the sequence ends on the standard page.
2. A patch is applied whole or not at all, and a refusal names the step that it broke. A base or a
   patch that passes every check, within the limits, is accepted.
3. No accepted patch moves a command that keeps its name, other than a select, to another page.
4. A batch's sequence is always its model's base with exactly its accepted patches applied in
   order, even if engineers post at the same moment, and from the moment that a patch is accepted.
5. A copy has all of its source's patches, or it isn't made. Copying never changes the source, and a
   later patch to either batch never shows in the other.
6. A copy's patches are checked in order as if they were posted to it, even within one model. The
   first that fails refuses the copy, even if a later one mends that. The one exception is a
   revision before the last that only leaves the panel dark.
7. Copying never moves a patch's write to another page, and never changes or drops a step that the
   revised base changed. The two models' standard pages count as one, and a command that's a select
   in either model isn't a write.
8. A station's key fetches its own batch's sequence and does nothing else. It never gets a patch
   that was accepted after the station moved or the key ended. Only a signed-in engineer changes
   anything.
9. A waiting patch holds up no station, and no request but a patch, whether it's waiting for its
   turn or for another patch's lock. If its session ends meanwhile, it isn't saved.
10. No admin can disable a later one.

## Other rules
- One deployment serves one factory, so every engineer can see and patch every batch.
- A model's timing table may be empty.
- A patch's edits apply in order, and only the sequence after the last one is checked.
- If a patch has several faults, the refusal gives the first of these: `too_many_patches`, faults of
  edits and names, `too_many_steps`, `bad_page_select`, `page_changed`, faults of order, the
  earliest step that leaves the panel dark, `ends_on_vendor_page`, and faults of timing. A base's
  come in the same order.
- A damaged batch gets 500 and isn't held, even if it also leaves the panel dark. A model stored by
  hand is damaged too if its `page_select` or rows would have got 400.
- A cache entry that would be damaged is ignored, and the batch is merged again.
- Of the timing rows that apply to a command, the longest counts. A row applies to each use of its
  code on its page, and doesn't make that command required. Its `page` may be the standard one, or
  one that the sequence never selects.
- A select may choose the page that the sequence is already on.
- Delays in a row don't add up. The one step right after a command has to be long enough by itself.
- For a new batch, an unknown model or `from_batch` comes before a taken name, and that comes before
  a patch that can't be copied.
- A copy gets 500 if its model is damaged, or if patches stored by hand skip a revision. If its
  `from_batch` is damaged in another way, it gets 500 once each patch has passed on the new model.
- A patch doesn't say which revision it was written for. If two replace one step, the later wins.
- An accepted patch can't be withdrawn. Another patch undoes it.
- Models, batches and stations can't be renamed or deleted. To retire a station, revoke its key.
- The names of steps, models, batches and stations are compared exactly. A batch's is unique within
  its model, and a model's or a station's across the service. One that's taken gets 409.
- Accounts' names are the same if they differ only in case, or in whether an accented letter is one
  character or two. One that's taken gets 409, even if that account is disabled. A name is listed as
  it was first given. A login also ignores spaces around it.
- An account's name is 1 to 64 bytes. It has no slash, no invisible character but a plain space, and
  no space at either end, and isn't `.` or `..`. Any other gets 400, or as ADMIN_NAME adds nobody.
- If a base that was stored by hand has two steps with one name, an edit finds the first, and a copy
  compares only the first one's page. If they're commands on different pages, any patch that leaves
  a command with that name gets `page_changed`. For `base_differs`, a step of the new base hasn't
  changed if it equals either of them.
- A station has one key. Issuing another ends the old one at once. It doesn't expire, and it
  outlasts the password and the account of the engineer who issued it.
- A station's key gets 401 on an engineer's route, as a session does on the station's.
- An admin is also an engineer. Starting the server with a new ADMIN_NAME adds one who outranks
  every earlier admin, and can disable them as they would any engineer. An attempt to disable
  oneself or a later admin gets 403. Until they're disabled, earlier admins keep their powers over
  engineers.
- Admins from before ranks outrank each other in the order that they joined.
- Starting the server with a name that has been used before, by an admin or an engineer, changes
  nobody's rank or password, and enables nobody.
- A session ends 30 days after its login, however often it's used.
- An engineer has at most 20 sessions. Another login ends the least recently used.
- A forgotten password can't be reset: an admin disables the account and adds another, under a new
  name.
- The 409 for too many steps or patches names no step.
- A patch waits for a lock 250 ms at a time, and logs a line each time. Ending its session can wait
  for the try that's under way.
- `GET /healthz` gives 503 if the database hasn't answered it in 3 s. One that's read-only still
  counts as there.
- An unknown field gets 400, as do a null `page_select` or `page`, and a NUL in a name, a target or
  a note.
