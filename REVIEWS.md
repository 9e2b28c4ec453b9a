# Reviews

## 2027-01-07, at a1d8fca
**No bug found.** I ran two copies of the built server on one database, and tried:
- 12,000 drawn patches and copies on four models, with pages and without, against a separate model
  of the rules. The refusals and the sequences agreed.
- Odd names and notes, bad JSON, odd ids and `from_batch` values, and lists read in pages.
- The largest models, and full batches with 7 MB of data or with 100-byte names. A patch or a copy
  took under 2 s. With 20 such copies at once, another station waited at most 0.8 s, and with 100
  fetches of one that wasn't cached, 2.7 s.
- Repeats and twins under one `Idempotency-Key`, 200 callers at once, and a slow patch beside
  streams of other patches, copies and moves.
- A server killed during a copy and the copy retried, an engineer disabled during one, a caller who
  hangs up during a merge, and a backup restored under the running servers.
- A stranger and a station's key on each engineer's route, replaced and revoked keys, 1,050
  stations, new admins, and held and damaged batches stored by hand.

### For the owner to decide
I saw each of these. They follow the spec or NOTES.md, but could hurt someone.

1. **A copy can silently undo what a revised base changed.** A batch of TFT-240 replaces `gamma`
   (code 224), and lengthens `wake_wait` from 120 to 150 ms. A revised model has the same timing
   table, `gamma` at code 225 with five bytes, and a `wake_wait` of 200 ms. The copy gets 201, and
   has the old `gamma` and 150 ms. Should a copy be refused, or warn, if it replaces a step that
   differs between the two bases?
2. **A copied write can land on another vendor page.** A patch inserts `fix` after `gip`, on page 3.
   Copied to a model whose `gip` is on page 4, it gets 201, and `fix` is written to page 4. Should
   that get `page_changed`?
3. **Two patches can move a write where one can't.** Removing `gip` from page 3 and inserting it on
   page 0 gets `page_changed`. As two patches, it's accepted under the same name.
4. **The later of two patches wins without warning.** One sets `wake_wait` to 200 ms and the next to
   150 ms. Both get 201, and an engineer can't say which revision theirs was written for.
5. **A mistake in a model turns checks off, and a model is final.** With an empty timing table, a
   patch can remove the wait after sleep-out. With `page_select` left out, one can remove the select
   that goes back to the standard page.
6. **A station's key outlasts a disabled engineer.** Whoever issued it and kept it can still fetch
   that batch's sequence. To find such keys, someone has to ask for each station's in turn.
7. **A batch with 100 patches can't be corrected, and nor can its copies.** If each batch starts
   from the last, that line of batches fills up in the end, and has to be patched again by hand.
8. **Accounts' names aren't compared exactly,** though NOTES.md says that names are. `Bob` gets 409
   once there's a `bob`, and a 100-byte name gets 400. So starting with `ADMIN_NAME=Admin` to
   replace `admin` adds nobody, and logs no warning about it.

NOTES.md's open question is as it says: a copy whose first patch is too short for the new model gets
422, though its second patch mends that.

## 2027-01-07, again, at 06504ee
**One bug found.** It's a stall, with no wrong sequence and no lost data. I looked where the review
above didn't, with one to three copies of the built server, and tried:
- Upgrades from databases that three earlier builds wrote (8ca0d81, f9f2bd3 and 7f4b8a1), with the
  old build still running, and retries of its `Idempotency-Key`s on the new one.
- A database that's down, one that's read-only, and one whose connections drop at random during 320
  patches and 16 copies. With retries, each was saved once, and no reply was stale.
- Odd account names and passwords, two password changes at once, logins that race a password change
  or a disabling, 60 logins at once, and a weak `ADMIN_PASSWORD`.
- A body that arrives after its sender has lost their session, on each engineer's or admin's route
  that has one. A revoked key on an open connection, and repeats of a move and of a key's issue.
- 2,000 waiting patches from 12 engineers, which held up no station, read or login, and other
  requests beside a copy of the server that's frozen during a patch.
- The largest models, batches and copies, 40 to 60 at once. With only 256 or 512 MB, some of 10 or
  20 at once are refused for memory, and the server stays up.
- Steps in other shapes of JSON, and README.md's examples as they're written.

### Bug: a waiting patch holds up its author's logout or disabling, and then other models' stations
**Input.** Run two copies, A and B, on one database.
1. Alice posts a patch to a large batch through A, and A freezes during it (`kill -STOP`).
2. Bob posts a patch through B, to another batch of that model. It waits for Alice's.
3. A second later, the admin sends `DELETE /engineers/<Bob's id>` to B.
4. A second later, Bob's session sends B 20 of `PUT /stations/:id/batch` at once.
5. A second later, a station of another model sends B `GET /station/sequence`.

**Right answer.** Steps 3 to 5 are answered at once. NOTES.md's rule 7 says that waiting patches
"don't hold up a station, or any request but a patch", and of a frozen copy it says only that it can
hold up other patches.

**What it did.** The disabling took 29 s, the moves 28 s, and the station's fetch 27 s. Bob's patch
got 201, 29 s after the admin asked to disable him. `POST /logout` or `POST /password` by Bob in
step 3 also took 29 s. Without step 3, the moves and the fetch took 0.02 s at most.

It only lasts as long as Bob's patch waits, so with no freeze I saw 0.05 s. To see it on one server,
replace step 1 with `begin; lock table st_group in share mode; select pg_sleep(10); commit` in psql.
The disabling then takes 8.7 s. The station waits 6.7 s with 12 moves, and not at all with 8.

### For the owner to decide
I saw each of these too. None breaks the spec, but each could hurt someone.

1. **A patch can reset the panel after its register writes.** One that inserts a reset and its delay
   just before `sleep_out` gets 201, though a controller would then forget `gamma` and `vcom`. So
   does one that removes every reset. Should either be refused?
2. **A batch can't be copied onto a base that has taken in one of its insertions.** If a patch
   inserts `vcom` and the revised base has it, the copy gets 422 `name_taken`, and there's no way to
   leave that patch out. If the base calls it `vcom_set`, the copy gets 201 and both are sent, so
   the old value can overwrite the new one.
3. **Nothing records which batch a station was on.** It can be moved to any model's batch. The log
   says who moved a station, but not which one or where to, and fetches aren't logged. So after a
   wrong move or a bad patch, the service can't say which stations got it.
4. **Replacing an admin leaves the accounts that they added.** One of those could still patch, and
   `GET /engineers` doesn't say who added it. An engineer whom they disabled can't be enabled again,
   or added again under that name.
5. **`GET /healthz` gives 200 while the database is down,** when stations get 503, even for a cached
   sequence. So a load balancer would keep sending them to a copy that has lost its database.

Two small things aren't in NOTES.md. A session ends 30 days after its login. And a 21st login ended
a session that had just been used, in place of an unused one, when all 20 were under a second old.
With sessions of a few minutes or more, it ended the right one.
