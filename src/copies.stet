// Decides whether a new batch, the copy, may start with the patches of another, its source. They
// were accepted for the source's model, which may have other steps, pages and delays, so each is
// checked again.
import ./checks { Checked }
import ./comparison { Side, Sides, agree, explains_mismatch }
import ./refusal { Refusal }
import ./revision { Damaged, OverLimit, Patch, Patches, may_follow, merges_safely, steps_at }
import ./rules { is_well_formed }
import ./sequence { Step }

pub data Source { base: SourceBase, patches: Patches }

// A damaged base gives `Damaged`, but only if none of the patches refuses the copy first.
pub type SourceBase = sound(Checked) | damaged

// Only `make` gives one of these, so patches that weren't checked can't be saved as copies.
pub type Copies { pub readonly patches: Patches }

// The patch with this revision doesn't suit the copy's model.
pub data Unsuited { revision: Int, why: Refusal }

// Whether the first `count` patches apply to this base, and each leaves a sequence that may follow.
spec fn suit(base: Checked, patches: Patches, count: Int) -> Bool {
  every number in 1..=count {
    steps_at(base.steps, patches, number - 1) is some(before)
      and steps_at(base.steps, patches, number) is some(steps)
      and may_follow(base, before, steps, may_be_dark: number != patches.size)
  }
}

// Whether the first `count` of `copied` are the source's patches, but for their author.
spec fn are_copies(copied: Patches, source: Source, author: Str, count: Int) -> Bool {
  every number in 1..=count {
    source.patches.get(number) is some(given)
      and copied.get(number) is some(made)
      and made.edits.value == given.edits.value
      and made.note == given.note
      and made.author == author
  }
}

// A patch's author makes no difference to the sequence.
proof fn copies_merge_alike(
  base: [Step],
  copied: Patches,
  source: Source,
  author: Str,
  count: Int,
) {
  require are_copies(copied, source, author, count)
  claim steps_at(base, copied, count) == steps_at(base, source.patches, count)

  if count > 0 { copies_merge_alike(base, copied, source, author, count - 1) }
}

// The copy and its source, as they're compared. This is none if the source is damaged, or its
// patches don't apply to `base`.
spec fn sides_of(base: Checked, source: Source) -> Sides? {
  :sound(source_base) = source.base else return none
  if not revision.is_undamaged(source_base, source.patches) { return none }
  Sides {
    copied: try side_of(base, source.patches),
    source: try side_of(source_base, source.patches),
  }
}

spec fn side_of(base: Checked, patches: Patches) -> Side? {
  steps = try steps_at(base.steps, patches, patches.size)
  Side { base: base.steps, select: base.page_select, steps }
}

// Copies all of the source's patches for a batch whose model has this base, or fails. It goes
// through them once, where calling `revision.accept` for each would replay all of the earlier ones.
pub fn make(base: Checked, source: Source, author: Str) -> Copies {
  spec count = source.patches.size
  claim succeeds
    == (count <= 100
      and suit(base, source.patches, count)
      and sides_of(base, source) is some(sides)
      and agree(sides, source.patches))
  claim if succeeds {
    result.patches.size == count and are_copies(result.patches, source, author, count)
  }

  // The copy is what the source's patches make of its base, and copying doesn't hold it.
  claim if succeeds {
    steps_at(base.steps, result.patches, count) == steps_at(base.steps, source.patches, count)
  }

  claim if succeeds and count > 0 { merges_safely(base, result.patches) }

  // Within one model, the comparison refuses nothing.
  claim if source.base == :sound(base) {
    succeeds == (count <= 100 and suit(base, source.patches, count))
  }

  // A refusal is about the first patch that doesn't suit the base.
  claim if fails Unsuited(refused) {
    suit(base, source.patches, refused.revision - 1)
      and not suit(base, source.patches, refused.revision)
      and steps_at(base.steps, source.patches, refused.revision - 1) is some(before)
      and source.patches.get(refused.revision) is some(given)
      and revision.explains_patch(refused.why, base, before, given.edits.value)
  }

  // The comparison only refuses a copy whose patches all suit the base.
  claim if fails Refusal(why) {
    suit(base, source.patches, count)
      and sides_of(base, source) is some(sides)
      and explains_mismatch(why, sides, source.patches)
  }

  // Any other failure has its cause too.
  claim if fails Damaged(_) {
    (any number in 1..=count { not source.patches.has(number) })
      or (suit(base, source.patches, count) and sides_of(base, source) is none)
  }

  claim if fails OverLimit(_) {
    count > 100 or any number in 1..=count {
      steps_at(base.steps, source.patches, number) is some(steps) and steps.size > 2_000
    }
  }

  if source.patches.size > revision.max_patches { fail OverLimit.too_many_patches }

  var steps = base.steps, patches = Patches()
  for done in 0..source.patches.size {
    invariant steps_at(base.steps, source.patches, done) == some(steps)
    invariant suit(base, source.patches, done)
    invariant is_well_formed(steps, base.page_select, base.timing)
    invariant patches.size == done and are_copies(patches, source, author, done)
    invariant every number, _ in patches { number <= done }

    given = source.patches.get(done + 1) else fail Damaged {}

    // No station is sent a copy's earlier revisions, so those may leave the panel dark. Otherwise a
    // batch that was held and then mended could never be copied.
    may_be_dark = done + 1 != source.patches.size
    steps = revision.next_steps(base, steps, given.edits.value, may_be_dark) catch Refusal(why) {
      fail Unsuited { revision: done + 1, why }
    }

    patches[done + 1] = Patch { edits: given.edits, note: given.note, author }
  }

  compare_with_source(base, source, steps)
  proof copies_merge_alike(base.steps, patches, source, author, count)
  Copies { patches }
}

// `steps` is the copy's last revision.
fn compare_with_source(base: Checked, source: Source, steps: List<Step>) {
  proved require steps_at(base.steps, source.patches, source.patches.size) == some(steps)
  proved require is_well_formed(steps, base.page_select, base.timing)
  spec compared = sides_of(base, source)
  claim succeeds == (compared is some(sides) and agree(sides, source.patches))
  claim if source.base == :sound(base) { succeeds }
  claim if fails Refusal(why) {
    compared is some(sides) and explains_mismatch(why, sides, source.patches)
  }

  claim if fails Damaged(_) { compared is none }

  :sound(source_base) = source.base else fail Damaged {}
  if source_base == base { return }  // This only saves merging the same sequence again.
  merged = revision.merge(source_base, source.patches)
  sides = Sides {
    copied: Side { base: base.steps, select: base.page_select, steps },
    source: Side { base: source_base.steps, select: source_base.page_select, steps: merged.steps },
  }

  if comparison.find_mismatch(sides, source.patches) is some(why) { fail why }
}
