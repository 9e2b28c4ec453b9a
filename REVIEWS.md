# Reviews

## 2027-01-07, at a1d8fca
**No bug found.** I ran two copies of the built server on one database, and tried:
- 12,000 drawn patches and copies on four models, with pages and without, against a separate model
  of the rules. The refusals and the sequences agreed.
- Odd names and notes, bad JSON, odd ids and `from_batch` values, and lists read in pages.
- The largest models, and full batches with 7 MB of data or with 100-byte names. A patch or a copy
  took under 2 s. With 20 such copies at once, another station waited at most 0.8 s, and with 100
  fetches of one that wasn't cached, 2.7 s.
- Repeats and twins under one `Idempotency-Key`, 200 callers at once, and a slow patch beside
  streams of other patches, copies and moves.
- A server killed during a copy and the copy retried, an engineer disabled during one, a caller who
  hangs up during a merge, and a backup restored under the running servers.
- A stranger and a station's key on each engineer's route, replaced and revoked keys, 1,050
  stations, new admins, and held and damaged batches stored by hand.

### For the owner to decide
I saw each of these. They follow the spec or NOTES.md, but could hurt someone.

1. **A copy can silently undo what a revised base changed.** A batch of TFT-240 replaces `gamma`
   (code 224), and lengthens `wake_wait` from 120 to 150 ms. A revised model has the same timing
   table, `gamma` at code 225 with five bytes, and a `wake_wait` of 200 ms. The copy gets 201, and
   has the old `gamma` and 150 ms. Should a copy be refused, or warn, if it replaces a step that
   differs between the two bases?
2. **A copied write can land on another vendor page.** A patch inserts `fix` after `gip`, on page 3.
   Copied to a model whose `gip` is on page 4, it gets 201, and `fix` is written to page 4. Should
   that get `page_changed`?
3. **Two patches can move a write where one can't.** Removing `gip` from page 3 and inserting it on
   page 0 gets `page_changed`. As two patches, it's accepted under the same name.
4. **The later of two patches wins without warning.** One sets `wake_wait` to 200 ms and the next to
   150 ms. Both get 201, and an engineer can't say which revision theirs was written for.
5. **A mistake in a model turns checks off, and a model is final.** With an empty timing table, a
   patch can remove the wait after sleep-out. With `page_select` left out, one can remove the select
   that goes back to the standard page.
6. **A station's key outlasts a disabled engineer.** Whoever issued it and kept it can still fetch
   that batch's sequence. To find such keys, someone has to ask for each station's in turn.
7. **A batch with 100 patches can't be corrected, and nor can its copies.** If each batch starts
   from the last, that line of batches fills up in the end, and has to be patched again by hand.
8. **Accounts' names aren't compared exactly,** though NOTES.md says that names are. `Bob` gets 409
   once there's a `bob`, and a 100-byte name gets 400. So starting with `ADMIN_NAME=Admin` to
   replace `admin` adds nobody, and logs no warning about it.

NOTES.md's open question is as it says: a copy whose first patch is too short for the new model gets
422, though its second patch mends that.
