// A patch's edits, and what they do to a sequence. revision.stet decides whether a patch is
// accepted.
import json { Json }
import ./rules { has_unique_names }
import ./sequence { Name, Step }

// An edit finds a step by its name and not by its position, so it means the same whatever other
// patches get in first.
pub type Edit = replace(Placed) | insert_before(Placed) | insert_after(Placed) | remove(Removed)
pub data Placed { target: Name, step: Step }
pub data Removed { target: Name }
pub Edit is Json { tag = :member("op") }

pub type EditError = unknown_step(Name) | name_taken(Name)

pub fn Edit.target(self) -> read Name {
  match self {
    :replace(placed) | :insert_before(placed) | :insert_after(placed) => placed.target
    :remove(removed) => removed.target
  }
}

pub spec fn position_of(steps: [Step], name: Str) -> Int? {
  steps.find_where(step => step.name() == name)
}

// What an edit means. It's none if the target isn't there, or the new step has another's name.
pub spec fn after_edit(steps: [Step], change: Edit) -> [Step]? {
  match change {
    :replace(new) => {
      at = try position_of(steps, new.target)
      if new.step.name() != new.target and position_of(steps, new.step.name()) is not none {
        return none
      }

      steps[..at] + [new.step] + steps[at + 1..]
    }
    :insert_before(new) => {
      at = try position_of(steps, new.target)
      if position_of(steps, new.step.name()) is not none { return none }
      steps[..at] + [new.step] + steps[at..]
    }
    :insert_after(new) => {
      at = try position_of(steps, new.target)
      if position_of(steps, new.step.name()) is not none { return none }
      steps[..at + 1] + [new.step] + steps[at + 1..]
    }
    :remove(gone) => {
      at = try position_of(steps, gone.target)
      steps[..at] + steps[at + 1..]
    }
  }
}

pub spec fn after_edits(steps: [Step], edits: [Edit]) -> [Step]? {
  last = edits.last() else return steps
  after_edit(try after_edits(steps, edits[..edits.size - 1]), last)
}

// Whether the error says why `change` doesn't apply to these steps.
pub spec fn stops(error: EditError, steps: [Step], change: Edit) -> Bool {
  match change {
    :replace(new) | :insert_before(new) | :insert_after(new) => match error {
      :unknown_step(name) => name == new.target and position_of(steps, name) is none
      :name_taken(name) => name == new.step.name() and position_of(steps, name) is not none
    }
    :remove(gone) =>
      error is :unknown_step(name) and name == gone.target and position_of(steps, name) is none
  }
}

// Whether the error is about the first edit that doesn't apply.
pub spec fn is_true_of(error: EditError, steps: [Step], edits: [Edit]) -> Bool {
  any done in 0..edits.size {
    after_edits(steps, edits[..done]) is some(edited)
      and after_edit(edited, edits[done]) is none
      and stops(error, edited, edits[done])
  }
}

// So a name never stops being one step's, whether it's an edit's target or in a refusal.
pub proof fn keeps_names_unique(steps: [Step], edits: [Edit]) {
  require has_unique_names(steps)
  claim if after_edits(steps, edits) is some(edited) { has_unique_names(edited) }

  if not edits.is_empty() { keeps_names_unique(steps, edits[..edits.size - 1]) }
}

// Returns the steps after each edit in turn.
pub fn apply(take steps: List<Step>, edits: [Edit]) -> List<Step> {
  claim if succeeds { after_edits(old steps, edits) == some(result) }
  claim if fails { after_edits(old steps, edits) is none }
  claim if fails EditError(error) { is_true_of(error, old steps, edits) }

  var edited = steps
  for done, change in edits {
    proof stays_refused(old steps, edits, done + 1)
    apply_edit(edit edited, change)
  }

  edited
}

// Once one edit doesn't apply, the whole patch doesn't.
proof fn stays_refused(steps: [Step], edits: [Edit], count: Int) {
  require 0 <= count <= edits.size
  claim if after_edits(steps, edits[..count]) is none { after_edits(steps, edits) is none }

  if count < edits.size { stays_refused(steps, edits[..edits.size - 1], count) }
}

fn apply_edit(edit steps: List<Step>, change: Edit) {
  claim if succeeds { after_edit(old steps, change) == some(steps) }
  claim if fails { after_edit(old steps, change) is none }
  claim if fails EditError(error) { stops(error, old steps, change) }

  at = find(steps, change.target()) else fail EditError.unknown_step(change.target())
  match change {
    :replace(new) => {
      if new.step.name() != new.target { check_name_is_free(steps, new.step.name()) }
      steps[at] = new.step
    }
    :insert_before(new) => {
      check_name_is_free(steps, new.step.name())
      steps.insert(at, new.step)
    }
    :insert_after(new) => {
      check_name_is_free(steps, new.step.name())
      steps.insert(at + 1, new.step)
    }
    :remove(_) => _ = steps.remove(at)
  }
}

pub fn find(steps: [Step], name: Name) -> Size? { steps.find_where(step => step.name() == name) }

fn check_name_is_free(steps: [Step], name: Name) {
  if find(steps, name) is not none { fail EditError.name_taken(name) }
}
