# Notes

## Open questions about the spec
- **Can a base or a timing table be revised?** The spec only has patches change a sequence, so
  neither can be. A new base is a new model, and running batches keep the one that they began with.
- **Which commands are sleep-out and display-on?** They're taken to be MIPI DCS's 0x11 and 0x29,
  whatever data follows. So a controller that uses other codes, or that reuses these two for
  registers on a vendor page, can't be described yet.
- **Should a reset, a sleep-in or a display-off late in a sequence be refused?** Each can leave a
  panel dark, but the spec's checks don't mention them, so they're accepted. That includes a
  sleep-in just before display-on. The alternative is to refuse a reset or a sleep-in anywhere after
  sleep-out.
- **Do two delays in a row add up?** They don't. The one step right after the command has to be
  long enough by itself, which is the stricter reading.
- **Do several factories share one service?** It's taken to serve one, so every engineer can see
  and patch every batch.
- **Should a batch be able to take more than 100 patches?** The spec has no limit, but each patch
  replays the earlier ones. A full batch can't be corrected, so its stations have to move to a new
  one.
- **Should disabling an engineer end the keys that they issued?** It doesn't, so that the line keeps
  running. But one who kept a copy can fetch that station's sequence until its key is replaced.
- **How is an admin removed?** They can't be. Starting the server with a new ADMIN_NAME adds a
  second, but neither can disable the other. The alternative is for the newer to outrank the older.

## Rules that must always hold
1. A sequence has exactly one sleep-out and one display-on, and sleep-out comes first.
2. Every delay that the model's timing table requires after a command is there, and is at least as
   long as the table says.
3. A patch is applied whole or not at all, and a refusal names the step that it broke.
4. A batch's sequence is always its model's base with exactly its accepted patches applied in
   order, even if engineers post at the same moment, and from the moment that a patch is accepted.
5. A station never receives a sequence that failed these checks.
6. A station's key fetches its own batch's sequence and does nothing else. It never gets a patch
   that was accepted after the station moved or the key ended. Only a signed-in engineer changes
   anything.
7. Patches that are waiting for their turn don't hold up a station, or any request but a patch.

## Other rules
- A base has to pass the same checks as a merged sequence. Its timing table may be empty.
- A patch's edits apply in order, and only the sequence after the last one is checked.
- If a sequence has several faults, the refusal gives one: a fault of order before one of timing.
- If the timing table has several rows for a command, the longest counts. A row applies to each use
  of its command, and doesn't make that command required.
- A patch doesn't say which revision it was written for. If two replace one step, the later wins.
- An accepted patch can't be withdrawn. Another patch undoes it.
- Models, batches and stations can't be renamed or deleted. To retire a station, revoke its key.
- Names are compared exactly. A batch's is unique within its model, and a model's or a station's
  across the service. One that's taken gets 409.
- A station has one key. Issuing another ends the old one at once. It doesn't expire, and it
  outlasts the password and the account of the engineer who issued it.
- A station's key gets 401 on an engineer's route, as a session does on the station's.
- The admin is also an engineer, and can't disable themselves. A forgotten password can't be reset:
  the admin disables the account and adds another, under a new name.
- A sequence has at most 2,000 steps and a batch 100 patches. A patch that would go past either
  gets 409, which names no step.
- A patch has 1 to 500 edits in at most 64 KiB, with a note of up to 1,000 bytes. A model has at
  most 1 MiB, and 256 timing rows.
- A name is 1 to 100 bytes, a command has up to 4,096 bytes of data, and a delay is 1 ms to 10
  minutes.
- Each copy of the server works on two patches at a time, and engineers take turns. A patch that
  has waited 20 s for its turn gets 503, and isn't saved.
- A request has 30 s. A copy of the server that freezes during a patch can hold up other patches
  for as long.
- A body that's too large gets 413. A value past one of those sizes gets 400, as do a base of over
  2,000 steps, an unknown field, and a NUL in a name, a target or a note.
