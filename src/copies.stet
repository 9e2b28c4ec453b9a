// Decides whether a new batch may start with another batch's patches. They were accepted for that
// batch's model, which may have other steps, pages and delays, so each is checked again.
import ./checks { Checked }
import ./comparison { Sent, keeps_revised, keeps_writes, names_first_stray, names_first_undone }
import ./refusal { Refusal }
import ./revision { Damaged, OverLimit, Patch, Patches, may_follow, merges_safely, steps_at }
import ./rules { is_well_formed }
import ./sequence { Step }

// Only `make` gives one of these, so patches that weren't checked can't be saved as copies.
pub type Copies { pub readonly patches: Patches }

// The patch with this revision doesn't suit the new batch's model.
pub data Unsuited { revision: Int, why: Refusal }

// Whether the first `count` patches apply to this base, and each leaves a sequence that may follow.
spec fn suit(base: Checked, patches: Patches, count: Int) -> Bool {
  every number in 1..=count {
    steps_at(base.steps, patches, number - 1) is some(before)
      and steps_at(base.steps, patches, number) is some(steps)
      and may_follow(base, before, steps, may_be_dark: number != patches.size)
  }
}

// Whether the first `count` of `copied` are the originals, but for their author.
spec fn are_copies(copied: Patches, originals: Patches, author: Str, count: Int) -> Bool {
  every number in 1..=count {
    originals.get(number) is some(original)
      and copied.get(number) is some(made)
      and made.edits.value == original.edits.value
      and made.note == original.note
      and made.author == author
  }
}

// The last revision that these patches make of a base.
spec fn sent_by(base: Checked, patches: Patches) -> Sent? {
  Sent { steps: try steps_at(base.steps, patches, patches.size), select: base.page_select }
}

spec fn is_damaged(base: Checked?, patches: Patches) -> Bool {
  if base is some(readable) { not revision.is_undamaged(readable, patches) } else { true }
}

// Whether the batch that's copied is undamaged, and the copy passes the comparison with it.
spec fn match_source(base: Checked, old_base: Checked?, patches: Patches) -> Bool {
  old_base is some(from)
    and revision.is_undamaged(from, patches)
    and sent_by(from, patches) is some(source)
    and sent_by(base, patches) is some(copied)
    and keeps_writes(copied, source, patches, copied.steps.size)
    and keeps_revised(copied.steps, base.steps, from.steps, base.steps.size)
}

// Whether that comparison really fails by the refusal's rule, at the step that it names.
spec fn explains_mismatch(
  why: Refusal,
  base: Checked,
  old_base: Checked?,
  patches: Patches,
) -> Bool {
  old_base is some(from)
    and revision.is_undamaged(from, patches)
    and sent_by(from, patches) is some(source)
    and sent_by(base, patches) is some(copied)
    and if keeps_writes(copied, source, patches, copied.steps.size) {
      names_first_undone(why, copied.steps, base.steps, from.steps)
    } else {
      names_first_stray(why, copied, source, patches)
    }
}

// Copies all of `originals` for a batch whose model has this base, or fails. It goes through them
// once, where calling `revision.accept` for each would replay all of the earlier ones. `old_base`
// is the one that they were accepted for, or none if that's damaged.
pub fn make(base: Checked, old_base: Checked?, originals: Patches, author: Str) -> Copies {
  claim succeeds
    == (originals.size <= 100
      and suit(base, originals, originals.size)
      and match_source(base, old_base, originals))
  claim if succeeds {
    result.patches.size == originals.size
      and are_copies(result.patches, originals, author, originals.size)
  }

  // The new batch's stations get what the originals make of its base, and copying doesn't hold it.
  claim if succeeds {
    steps_at(base.steps, result.patches, result.patches.size)
      == steps_at(base.steps, originals, originals.size)
  }

  claim if succeeds and originals.size > 0 { merges_safely(base, result.patches) }

  // Each of the patches' writes is on the page that it has in the batch that's copied.
  claim if succeeds {
    old_base is some(from)
      and sent_by(from, originals) is some(source)
      and sent_by(base, originals) is some(copied)
      and keeps_writes(copied, source, originals, copied.steps.size)
  }

  // Each step that the revised base changed reaches the stations as it is.
  claim if succeeds {
    old_base is some(from)
      and steps_at(base.steps, originals, originals.size) is some(copied)
      and keeps_revised(copied, base.steps, from.steps, base.steps.size)
  }

  // Within one model, the comparison refuses nothing.
  claim if old_base == base {
    succeeds == (originals.size <= 100 and suit(base, originals, originals.size))
  }

  // A refusal is about the first patch that doesn't suit the base.
  claim if fails Unsuited(refused) {
    suit(base, originals, refused.revision - 1)
      and not suit(base, originals, refused.revision)
      and steps_at(base.steps, originals, refused.revision - 1) is some(before)
      and originals.get(refused.revision) is some(original)
      and revision.explains_patch(refused.why, base, before, original.edits.value)
  }

  // The comparison only refuses a copy whose patches all suit the base.
  claim if fails Refusal(why) {
    suit(base, originals, originals.size) and explains_mismatch(why, base, old_base, originals)
  }

  // Any other failure has its cause too.
  claim if fails Damaged(_) {
    (any number in 1..=originals.size { not originals.has(number) })
      or (suit(base, originals, originals.size) and is_damaged(old_base, originals))
  }

  claim if fails OverLimit(_) {
    originals.size > 100 or any number in 1..=originals.size {
      steps_at(base.steps, originals, number) is some(steps) and steps.size > 2_000
    }
  }

  if originals.size > revision.max_patches { fail OverLimit.too_many_patches }

  var steps = base.steps, patches = Patches()
  for done in 0..originals.size {
    invariant steps_at(base.steps, originals, done) == some(steps)
    invariant suit(base, originals, done) and is_well_formed(steps, base.page_select, base.timing)
    invariant patches.size == done and are_copies(patches, originals, author, done)
    invariant every number, _ in patches { number <= done }

    original = originals.get(done + 1) else fail Damaged {}

    // No station is sent a copy's earlier revisions, so those may leave the panel dark. Otherwise a
    // batch that was held and then mended could never be copied.
    may_be_dark = done + 1 != originals.size
    steps = revision.next_steps(base, steps, original.edits.value, may_be_dark) catch Refusal(why) {
      fail Unsuited { revision: done + 1, why }
    }

    patches[done + 1] = Patch { edits: original.edits, note: original.note, author }
  }

  compare_with_source(base, old_base else fail Damaged {}, originals, steps)
  Copies { patches }
}

// `steps` is the copy's last revision.
fn compare_with_source(base: Checked, old_base: Checked, patches: Patches, steps: List<Step>) {
  proved require steps_at(base.steps, patches, patches.size) == some(steps)
  proved require is_well_formed(steps, base.page_select, base.timing)
  claim succeeds == match_source(base, old_base, patches)
  claim if old_base == base { succeeds }
  claim if fails Refusal(why) { explains_mismatch(why, base, old_base, patches) }
  claim if fails Damaged(_) { is_damaged(old_base, patches) }

  if old_base == base { return }  // This only saves merging the same sequence again.
  source = Sent { steps: revision.merge(old_base, patches).steps, select: old_base.page_select }
  copied = Sent { steps, select: base.page_select }
  if comparison.find_stray(copied, source, patches) is some(why) { fail why }
  if comparison.find_undone(steps, base.steps, old_base.steps) is some(why) { fail why }
}
