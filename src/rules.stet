// The rules that a sequence has to keep, as NOTES.md gives them. They're only for claims, and share
// no code with the checks in checks.stet.
import ./sequence { Step }
import ./timing_table { RequiredDelay }
import ./vendor_pages {
  PageSelect, has_code_at, has_good_selects, is_select_at, is_sent_at, is_standard_at, keeps_pages,
  page_at,
}

pub spec fn applies_at(steps: [Step], select: PageSelect?, at: Int, row: RequiredDelay) -> Bool {
  has_code_at(steps, at, row.after_code)
    and if row.page is some(page) {
      page_at(steps, select, at) == page
    } else {
      is_select_at(steps, select, at) or is_standard_at(steps, select, at)
    }
}

pub spec fn waits_at(steps: [Step], at: Int, least: Int) -> Bool {
  0 <= at < steps.size and steps[at] is :delay(delay) and delay.ms >= least
}

pub spec fn is_sent_once(steps: [Step], select: PageSelect?, code: Int) -> Bool {
  any at in 0..steps.size {
    is_sent_at(steps, select, at, code) and every other in 0..steps.size {
      if is_sent_at(steps, select, other, code) { other == at }
    }
  }
}

pub spec fn wakes_in_order(steps: [Step], select: PageSelect?) -> Bool {
  is_sent_once(steps, select, 0x11)
    and is_sent_once(steps, select, 0x29)
    and every on in 0..steps.size {
      if is_sent_at(steps, select, on, 0x29) {
        any wake in 0..on { is_sent_at(steps, select, wake, 0x11) }
      }
    }
}

pub spec fn keeps_timing(steps: [Step], select: PageSelect?, timing: [RequiredDelay]) -> Bool {
  every at in 0..steps.size {
    every row in timing {
      if applies_at(steps, select, at, row) { waits_at(steps, at + 1, row.min_ms) }
    }
  }
}

// Whether the step at `at` sends `code`, and some step before it sends `earlier_code`.
pub spec fn is_sent_after(
  steps: [Step],
  select: PageSelect?,
  at: Int,
  code: Int,
  earlier_code: Int,
) -> Bool {
  is_sent_at(steps, select, at, code)
    and any earlier in 0..at { is_sent_at(steps, select, earlier, earlier_code) }
}

// None of the first `count` steps is a reset or a sleep-in after sleep-out, or a display-off after
// display-on.
pub spec fn stays_lit(steps: [Step], select: PageSelect?, count: Int) -> Bool {
  every at in 0..count {
    not is_sent_after(steps, select, at, 0x01, 0x11)
      and not is_sent_after(steps, select, at, 0x10, 0x11)
      and not is_sent_after(steps, select, at, 0x28, 0x29)
  }
}

// Whatever any version of this program has stored is well formed, though it may not stay lit.
pub spec fn is_well_formed(steps: [Step], select: PageSelect?, timing: [RequiredDelay]) -> Bool {
  has_good_selects(steps, select, steps.size)
    and wakes_in_order(steps, select)
    and is_standard_at(steps, select, steps.size)
    and keeps_timing(steps, select, timing)
}

pub spec fn is_safe(steps: [Step], select: PageSelect?, timing: [RequiredDelay]) -> Bool {
  is_well_formed(steps, select, timing) and stays_lit(steps, select, steps.size)
}

// All of the rules above, for a sequence that was `before` until its latest patch.
pub spec fn passes(
  steps: [Step],
  select: PageSelect?,
  timing: [RequiredDelay],
  before: [Step],
  may_be_dark: Bool,
) -> Bool {
  keeps_pages(steps, select, before, steps.size)
    and if may_be_dark {
      is_well_formed(steps, select, timing)
    } else {
      is_safe(steps, select, timing)
    }
}

// This isn't part of `is_safe`, which is tested on every read: comparing each pair would be slow.
pub spec fn has_unique_names(steps: [Step]) -> Bool {
  every at in 0..steps.size {
    every earlier in 0..at { steps[earlier].name() != steps[at].name() }
  }
}
