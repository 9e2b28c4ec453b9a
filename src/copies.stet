// Decides whether a new batch may start with another batch's patches. They were accepted for that
// batch's model, which may have other steps, pages and delays, so each is checked again.
import ./patch { Edit }
import ./refusal { Refusal }
import ./revision { Damaged, OverLimit, Patch, Patches }
import ./sequence { Checked, Step }

// Only `make` gives one of these, so patches that weren't checked can't be saved as copies.
pub type Copies { pub readonly patches: Patches }

// The patch with this revision doesn't suit the new batch's model.
pub data Unsuited { revision: Int, why: Refusal }

// Copies all of `originals` for a batch whose model has this base, or fails. It goes through them
// once, where calling `revision.accept` for each would replay all of the earlier ones.
pub fn make(base: Checked, originals: Patches, author: Str) -> Copies {
  if originals.size > revision.max_patches { fail OverLimit.too_many_patches }

  var steps = base.steps, patches = Patches()
  for done in 0..originals.size {
    original = originals.get(done + 1) else fail Damaged {}
    is_last = done + 1 == originals.size
    steps = next_steps(base, steps, original.edits.value, is_last) catch Refusal(why) {
      fail Unsuited { revision: done + 1, why }
    }

    patches[done + 1] = Patch { edits: original.edits, note: original.note, author }
  }

  Copies { patches }
}

// No station is sent a copy's earlier revisions, so those may leave the panel dark. Otherwise a
// batch that was held and then mended could never be copied.
fn next_steps(base: Checked, before: [Step], edits: [Edit], is_last: Bool) -> List<Step> {
  steps = patch.apply(before, edits) catch e { fail refusal.of_edit(e) }
  if steps.size > revision.max_steps { fail OverLimit.too_many_steps }
  fault = sequence.find_fault(steps, base.page_select, base.timing, before) else return steps
  if not is_last and sequence.passes_but_for_dark(steps, base.page_select, base.timing, before) {
    return steps
  }

  fail refusal.of_fault(fault, steps, base.page_select, before)
}
