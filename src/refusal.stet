// Why a base or a patch was refused, in an engineer's terms.
import ./checks
import ./fault { Fault }
import ./patch { Edit, EditError }
import ./rules { applies_at, is_sent_after, stays_lit, waits_at }
import ./sequence { Byte, Name, Step }
import ./timing_table { RequiredDelay }
import ./vendor_pages {
  PageSelect, has_good_selects, has_moved, is_bad_select_at, is_last_select_at, is_sent_at,
  is_standard_at, keeps_pages, standard_codes,
}

pub type Rule =
  | bad_page_select
  | page_changed
  | no_sleep_out
  | no_display_on
  | second_sleep_out
  | second_display_on
  | display_on_before_sleep_out
  | reset_after_sleep_out
  | sleep_in_after_sleep_out
  | display_off_after_display_on
  | ends_on_vendor_page
  | delay_missing
  | delay_too_short
  | unknown_step
  | name_taken
  | base_differs

// `step` is none only if a base lacks sleep-out or display-on, so that there's no step to name.
pub data Refusal { rule: Rule, step: Name?, message: Text }

pub fn of_edit(error: EditError) -> Refusal {
  match error {
    :unknown_step(name) => Refusal {
      rule: :unknown_step,
      step: name,
      message: "no step is named {name}",
    }
    :name_taken(name) => Refusal {
      rule: :name_taken,
      step: name,
      message: "two steps would be named {name}",
    }
  }
}

// `steps` is the sequence that has the fault, and `before` is what it was until the patch.
pub fn of_fault(fault: Fault, steps: [Step], select: PageSelect?, before: [Step]) -> Refusal {
  claim every timing: [RequiredDelay] {
    if checks.is_true_of(fault, steps, select, timing, before) {
      explains_sequence(result, steps, select, timing, before)
    }
  }

  claim if fault is not :missing(_) { result.step is not none }
  claim if fault is :missing(code) and rules.is_sent_once(before, select, code) {
    result.step is not none
  }

  match fault {
    :bad_select(at) => Refusal {
      rule: :bad_page_select,
      step: steps[at].name(),
      message: "{steps[at].name()} selects a page, so its data has to be the prefix and one byte",
    }
    :page_changed(at, from, to) => Refusal {
      rule: :page_changed,
      step: steps[at].name(),
      message: "{steps[at].name()} would move from page {from} to page {to}",
    }
    :missing(code) => {
      rule: Rule = if code == sequence.sleep_out { :no_sleep_out } else { :no_display_on }
      was_at = standard_codes(before, select).find(code)
        else return Refusal { rule, step: none, message: "there's no {title(code)}" }
      lost = before[was_at]
      Refusal { rule, step: lost.name(), message: "{lost.name()} was the only {title(code)}" }
    }
    :repeated(code, at, again) => {
      (first, second) = (steps[at].name(), steps[again].name())
      was_there = has_sender(before, select, second, code)
      Refusal {
        rule: if code == sequence.sleep_out { :second_sleep_out } else { :second_display_on },
        step: if was_there { first } else { second },
        message: "{first} and {second} are both a {title(code)}",
      }
    }
    :display_on_too_early(at) => Refusal {
      rule: :display_on_before_sleep_out,
      step: steps[at].name(),
      message: "{steps[at].name()} turns the display on before sleep-out",
    }
    :late_reset(at) => Refusal {
      rule: :reset_after_sleep_out,
      step: steps[at].name(),
      message: "{steps[at].name()} resets the panel after sleep-out",
    }
    :late_sleep_in(at) => Refusal {
      rule: :sleep_in_after_sleep_out,
      step: steps[at].name(),
      message: "{steps[at].name()} puts the panel back to sleep after sleep-out",
    }
    :late_display_off(at) => Refusal {
      rule: :display_off_after_display_on,
      step: steps[at].name(),
      message: "{steps[at].name()} turns the display off after display-on",
    }
    :ends_on_vendor_page(at) => Refusal {
      rule: :ends_on_vendor_page,
      step: steps[at].name(),
      message: "{steps[at].name()} is the last select, and doesn't go back to the standard page",
    }
    :delay_missing(at, min_ms) => Refusal {
      rule: :delay_missing,
      step: steps[at].name(),
      message: "{steps[at].name()} needs a delay of at least {min_ms} ms right after it",
    }
    :delay_too_short(at, min_ms) => Refusal {
      rule: :delay_too_short,
      step: steps[at].name(),
      message: "{steps[at].name()} has to wait at least {min_ms} ms after {steps[at - 1].name()}",
    }
  }
}

// Whether a step of this name sends `code` on the standard page.
fn has_sender(steps: [Step], select: PageSelect?, name: Str, code: Byte) -> Bool {
  for at, sent in standard_codes(steps, select) {
    if sent == code and steps[at].name() == name { return true }
  }

  false
}

fn title(code: Byte) -> Str {
  if code == sequence.sleep_out { "sleep-out" } else { "display-on" }
}

// ## What a refusal means
// These follow README.md's table of errors, and share no code with the functions above.

// Whether `steps` breaks the refusal's rule, at the step that it names. For a base, `before` is
// empty.
pub spec fn explains_sequence(
  refused: Refusal,
  steps: [Step],
  select: PageSelect?,
  timing: [RequiredDelay],
  before: [Step],
) -> Bool {
  match refused.rule {
    :bad_page_select => any at in 0..steps.size {
      refused.step == steps[at].name()
        and is_bad_select_at(steps, select, at)
        and has_good_selects(steps, select, at)
    }
    :page_changed => any at in 0..steps.size {
      refused.step == steps[at].name()
        and has_moved(steps, select, before, at)
        and keeps_pages(steps, select, before, at)
    }
    :no_sleep_out => is_lost(refused.step, 0x11, steps, select, before)
    :no_display_on => is_lost(refused.step, 0x29, steps, select, before)
    :second_sleep_out => any at in 0..steps.size {
      refused.step == steps[at].name() and is_extra(steps, select, at, 0x11, before)
    }
    :second_display_on => any at in 0..steps.size {
      refused.step == steps[at].name() and is_extra(steps, select, at, 0x29, before)
    }
    :display_on_before_sleep_out => any at in 0..steps.size {
      refused.step == steps[at].name()
        and is_sent_at(steps, select, at, 0x29)
        and every earlier in 0..at { not is_sent_at(steps, select, earlier, 0x11) }
    }
    :reset_after_sleep_out => is_first_to_darken(refused.step, 0x01, 0x11, steps, select)
    :sleep_in_after_sleep_out => is_first_to_darken(refused.step, 0x10, 0x11, steps, select)
    :display_off_after_display_on => is_first_to_darken(refused.step, 0x28, 0x29, steps, select)
    :ends_on_vendor_page => not is_standard_at(steps, select, steps.size)
      and any at in 0..steps.size {
        refused.step == steps[at].name() and is_last_select_at(steps, select, at)
      }
    :delay_missing => any at in 0..steps.size {
      refused.step == steps[at].name()
        and not waits_at(steps, at + 1, 0)
        and any row in timing { applies_at(steps, select, at, row) }
    }
    :delay_too_short => any at in 0..steps.size {
      refused.step == steps[at].name() and waits_at(steps, at, 0) and any row in timing {
        applies_at(steps, select, at - 1, row) and not waits_at(steps, at, row.min_ms)
      }
    }
    :name_taken => any at in 0..steps.size {
      refused.step == steps[at].name()
        and any earlier in 0..at { refused.step == steps[earlier].name() }
    }

    // No sequence breaks these by itself. The first is about an edit, which `explains_edits`
    // covers, and the second is about two bases, which comparison.stet covers.
    :unknown_step | :base_differs => false
  }
}

// Whether the refusal gives the name that stops the first edit that doesn't apply to `before`.
pub spec fn explains_edits(refused: Refusal, before: [Step], edits: [Edit]) -> Bool {
  name = refused.step else return false
  match refused.rule {
    :unknown_step => patch.is_true_of(:unknown_step(name), before, edits)
    :name_taken => patch.is_true_of(:name_taken(name), before, edits)
    else => false
  }
}

// No step sends `code` now, and `name` is the one that did, if there was one.
spec fn is_lost(
  name: Name?,
  code: Int,
  steps: [Step],
  select: PageSelect?,
  before: [Step],
) -> Bool {
  (every at in 0..steps.size { not is_sent_at(steps, select, at, code) })
    and if name is some(lost) {
      is_sent_by(before, select, lost, code)
    } else {
      every at in 0..before.size { not is_sent_at(before, select, at, code) }
    }
}

// Another step sends `code` too. Either that one was there before the patch, or neither was and it
// comes first.
spec fn is_extra(steps: [Step], select: PageSelect?, at: Int, code: Int, before: [Step]) -> Bool {
  is_sent_at(steps, select, at, code) and any other in 0..steps.size {
    other != at
      and is_sent_at(steps, select, other, code)
      and (is_sent_by(before, select, steps[other].name(), code)
        or (other < at and not is_sent_by(before, select, steps[at].name(), code)))
  }
}

// The step called `name` sends `code` after `earlier_code`, and none before it darkens the panel.
spec fn is_first_to_darken(
  name: Name?,
  code: Int,
  earlier_code: Int,
  steps: [Step],
  select: PageSelect?,
) -> Bool {
  any at in 0..steps.size {
    name == steps[at].name()
      and is_sent_after(steps, select, at, code, earlier_code)
      and stays_lit(steps, select, at)
  }
}

pub spec fn is_sent_by(steps: [Step], select: PageSelect?, name: Str, code: Int) -> Bool {
  any at in 0..steps.size {
    is_sent_at(steps, select, at, code) and steps[at].name() == name
  }
}
