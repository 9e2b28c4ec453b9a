// Decides whether a base or a patch is accepted, and merges a batch's patches into its base.
import json
import sql { Row }
import ./checks { Checked }
import ./patch { Edit }
import ./refusal { Refusal }
import ./rules { has_unique_names, is_safe, is_well_formed, passes }
import ./sequence { Step }
import ./timing_table { RequiredDelay }
import ./vendor_pages { PageSelect, keeps_pages }

// A patch reads and replays all of its batch's earlier ones, so these bound its work.
pub const max_steps = 2_000
pub const max_patches = 100

pub data Patch { edits: json.AsText<List<Edit>>, note: Text, author: Text }
pub Patch is Row

// A batch's accepted patches, by revision. The first is 1, and revision 0 is the base alone.
pub type Patches = Map<Int, Patch>

pub type OverLimit = too_many_steps | too_many_patches

// The patches don't make a well-formed sequence. Only a write from outside can cause that.
pub data Damaged {}

// The base with exactly the patches from 1 to `revision` applied in order.
pub spec fn steps_at(base: [Step], patches: Patches, revision: Int) -> [Step]? {
  if revision <= 0 { return base }
  latest = try patches.get(revision)
  patch.after_edits(try steps_at(base, patches, revision - 1), latest.edits.value)
}

pub spec fn is_undamaged(base: Checked, patches: Patches) -> Bool {
  steps_at(base.steps, patches, patches.size) is some(steps)
    and is_well_formed(steps, base.page_select, base.timing)
}

pub spec fn merges_safely(base: Checked, patches: Patches) -> Bool {
  steps_at(base.steps, patches, patches.size) is some(steps)
    and is_safe(steps, base.page_select, base.timing)
}

// No revision has two steps with one name, unless its base did.
pub proof fn names_stay_unique(base: [Step], patches: Patches, revision: Int) {
  require has_unique_names(base)
  claim if steps_at(base, patches, revision) is some(steps) { has_unique_names(steps) }

  if revision <= 0 { return }
  names_stay_unique(base, patches, revision - 1)
  if steps_at(base, patches, revision - 1) is some(earlier)
      and patches.get(revision) is some(latest) {
    patch.keeps_names_unique(earlier, latest.edits.value)
  }
}

pub fn check_base(steps: [Step], select: PageSelect?, timing: [RequiredDelay]) -> Checked {
  proved require steps.size <= 2_000  // A route has to refuse a longer one as it reads it.
  proved require every row in timing { row.fits(select) }
  claim succeeds == (has_unique_names(steps) and is_safe(steps, select, timing))
  claim if succeeds {
    result.steps == steps and result.page_select == select and result.timing == timing
  }

  claim if fails {
    fails Refusal(refused) and refusal.explains_sequence(refused, steps, select, timing, before: [])
  }

  var names = Set<Text>()
  for at, step in steps {
    invariant every name in names {
      any earlier in 0..at { steps[earlier].name() == name }
    }

    if names.has(step.name()) { fail refusal.of_edit(:name_taken(step.name())) }
    names.add(step.name())
  }

  checks.check(steps, select, timing, before: []) catch fault {
    fail refusal.of_fault(fault, steps, select, before: [])
  }
}

pub fn merge(base: Checked, patches: Patches) -> Checked {
  claim succeeds == is_undamaged(base, patches)
  claim if succeeds {
    steps_at(base.steps, patches, patches.size) == some(result.steps)
      and result.page_select == base.page_select
      and result.timing == base.timing
  }

  var steps = base.steps
  for done in 0..patches.size {
    invariant steps_at(base.steps, patches, done) == some(steps)

    proof stays_damaged(base.steps, patches, done + 1, patches.size)
    next = patches.get(done + 1) else fail Damaged {}
    steps = patch.apply(steps, next.edits.value) catch _ { fail Damaged {} }
  }

  checks.check(steps, base.page_select, base.timing, before: [], may_be_dark: true) catch _ {
    fail Damaged {}
  }
}

// Says why a batch with this merged sequence is held, if it is. Only an earlier version of this
// program, or a write from outside, can have stored such a sequence.
pub fn find_hold(merged: Checked) -> Refusal? {
  claim (result is none) == is_safe(merged.steps, merged.page_select, merged.timing)
  claim if result is some(why) {
    why.step is not none
      and refusal.explains_sequence(
        why,
        merged.steps,
        merged.page_select,
        merged.timing,
        before: [],
      )
  }

  fault = try checks.find_dark_fault(merged.steps, merged.page_select)
  refusal.of_fault(fault, merged.steps, merged.page_select, before: [])
}

// Once one patch doesn't apply, no later revision exists.
proof fn stays_damaged(base: [Step], patches: Patches, earlier: Int, later: Int) {
  require earlier <= later
  decreases later - earlier
  claim if steps_at(base, patches, earlier) is none { steps_at(base, patches, later) is none }

  if earlier < later { stays_damaged(base, patches, earlier, later - 1) }
}

// Whether a patch may turn `before` into `steps`.
pub spec fn may_follow(base: Checked, before: [Step], steps: [Step], may_be_dark: Bool) -> Bool {
  steps.size <= 2_000 and passes(steps, base.page_select, base.timing, before, may_be_dark)
}

// Whether these edits really break the refusal's rule, at the step that it names.
pub spec fn explains_patch(why: Refusal, base: Checked, before: [Step], edits: [Edit]) -> Bool {
  why.step is not none
    and if patch.after_edits(before, edits) is some(steps) {
      refusal.explains_sequence(why, steps, base.page_select, base.timing, before)
    } else {
      refusal.explains_edits(why, before, edits)
    }
}

// Judges one patch, whether it's posted or copied, and returns the sequence that it leaves. Only
// that is checked, so a patch can move a step by removing it and inserting it again.
pub fn next_steps(base: Checked, before: [Step], edits: [Edit], may_be_dark: Bool) -> List<Step> {
  proved require is_well_formed(before, base.page_select, base.timing)
  spec proposed = patch.after_edits(before, edits)
  claim succeeds == (proposed is some(steps) and may_follow(base, before, steps, may_be_dark))
  claim if succeeds { proposed == some(result) }
  claim if fails Refusal(why) { explains_patch(why, base, before, edits) }
  claim if fails OverLimit(_) { proposed is some(steps) and steps.size > 2_000 }

  steps = patch.apply(before, edits) catch e { fail refusal.of_edit(e) }
  if steps.size > max_steps { fail OverLimit.too_many_steps }
  if checks.find_fault(steps, base.page_select, base.timing, before, may_be_dark) is some(fault) {
    fail refusal.of_fault(fault, steps, base.page_select, before)
  }

  steps
}

// Adds `new` as the next revision, or fails and changes nothing.
pub fn accept(base: Checked, edit patches: Patches, new: Patch) {
  spec revision = (old patches).size + 1
  spec current = steps_at(base.steps, old patches, revision - 1)
  spec proposed = if current is some(steps) {
    patch.after_edits(steps, new.edits.value)
  } else {
    none
  }

  // A patch is accepted just if it leaves a safe sequence, within the limits, and moves no write to
  // another page.
  claim succeeds
    == (is_undamaged(base, old patches)
      and revision <= 100
      and proposed is some(steps)
      and is_safe(steps, base.page_select, base.timing)
      and current is some(earlier)
      and keeps_pages(steps, base.page_select, earlier, steps.size)
      and steps.size <= 2_000)

  // It's applied whole or not at all, and no earlier patch is lost or changed.
  claim if fails { identical(patches, old patches) }
  claim if succeeds {
    patches.size == revision and patches.get(revision) == some(new)
  }

  claim every other: Int {
    if other != revision { patches.get(other) == (old patches).get(other) }
  }

  claim if succeeds {
    steps_at(base.steps, patches, revision) == proposed and merges_safely(base, patches)
  }

  // Within the limits, a refusal names a step, and the rule that's really broken there.
  claim if fails and is_undamaged(base, old patches) and revision <= 100 {
    fails Refusal or (proposed is some(steps) and steps.size > 2_000)
  }

  claim if fails Refusal(refused) {
    current is some(earlier) and explains_patch(refused, base, earlier, new.edits.value)
  }

  // An engineer is never told to take out the sleep-out or display-on that was already there.
  claim if fails Refusal(refused)
      and has_unique_names(base.steps)
      and current is some(earlier)
      and refused.step is some(name) {
    (if refused.rule is :second_sleep_out {
      not refusal.is_sent_by(earlier, base.page_select, name, 0x11)
    })
      and (if refused.rule is :second_display_on {
        not refusal.is_sent_by(earlier, base.page_select, name, 0x29)
      })
  }

  proof if has_unique_names(base.steps) {
    names_stay_unique(base.steps, patches, patches.size)
    if current is some(earlier) { patch.keeps_names_unique(earlier, new.edits.value) }
  }

  before = merge(base, patches)
  if patches.size >= max_patches { fail OverLimit.too_many_patches }
  _ = next_steps(base, before.steps, new.edits.value, may_be_dark: false)

  proof next_revision_is_free(base.steps, patches)
  patches[patches.size + 1] = new
}

proof fn has_each_revision(base: [Step], patches: Patches, last: Int) {
  require steps_at(base, patches, last) is not none
  claim every revision in 1..=last { patches.has(revision) }

  if last > 0 { has_each_revision(base, patches, last - 1) }
}

// Revisions 1 to n account for all n keys, so adding n + 1 overwrites nothing.
proof fn next_revision_is_free(base: [Step], patches: Patches) {
  require steps_at(base, patches, patches.size) is not none
  claim not patches.has(patches.size + 1)

  has_each_revision(base, patches, patches.size)
  if patches.has(patches.size + 1) {
    revisions = range_list(1, patches.size + 2)
    prove every revision in revisions { patches.has(revision) }
    pigeonhole(revisions, revision => revision, patches.keys())
  }
}
