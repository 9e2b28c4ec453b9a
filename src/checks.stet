// The checks that a sequence has to pass before a station may play it.
import json { Json }
import ./fault { Fault }
import ./rules {
  applies_at, is_sent_after, is_well_formed, keeps_timing, passes, stays_lit, waits_at,
  wakes_in_order,
}
import ./sequence { Step, display_off, display_on, reset, sleep_in, sleep_out }
import ./timing_table { RequiredDelay, required_after }
import ./vendor_pages {
  PageSelect, find_bad_select, find_move, find_vendor_ending, has_good_selects, has_moved,
  is_bad_select_at, is_last_select_at, is_sent_at, is_standard_at, keeps_pages, pages_of,
  standard_codes,
}

// A well-formed sequence, with the table and the pages that it was checked against. One that's read
// from JSON, as from a row or a cache, is checked again. It may leave the panel dark, since old
// rows have to open.
pub type Checked {
  pub readonly steps: List<Step>,
  pub readonly timing: List<RequiredDelay>,
  pub readonly page_select: PageSelect? = none,
}
  claim is_sound(@steps, @page_select, @timing)
  claim every row in @timing { row.fits(@page_select) }

pub Checked is Json

// `is_well_formed` itself would be too slow to test on every read.
fn is_sound(steps: [Step], select: PageSelect?, timing: [RequiredDelay]) -> Bool {
  claim result == is_well_formed(steps, select, timing)

  find_fault(steps, select, timing, before: [], may_be_dark: true) is none
}

pub fn check(
  steps: [Step],
  select: PageSelect?,
  timing: [RequiredDelay],
  before: [Step],
  may_be_dark: Bool = false,
) -> Checked {
  proved require every row in timing { row.fits(select) }
  claim succeeds == passes(steps, select, timing, before, may_be_dark)
  claim if succeeds {
    result.steps == steps and result.page_select == select and result.timing == timing
  }

  claim if fails Fault(fault) { is_true_of(fault, steps, select, timing, before) }

  if find_fault(steps, select, timing, before, may_be_dark) is some(fault) { fail fault }
  Checked { steps, timing, page_select: select }
}

pub spec fn asks_for(
  steps: [Step],
  select: PageSelect?,
  at: Int,
  timing: [RequiredDelay],
  min_ms: Int,
) -> Bool {
  any row in timing { applies_at(steps, select, at, row) and row.min_ms == min_ms }
}

// What a fault says about the steps that it points to.
pub spec fn is_true_of(
  fault: Fault,
  steps: [Step],
  select: PageSelect?,
  timing: [RequiredDelay],
  before: [Step],
) -> Bool {
  match fault {
    :bad_select(at) => is_bad_select_at(steps, select, at) and has_good_selects(steps, select, at)
    :page_changed(at, _, _) =>
      has_moved(steps, select, before, at) and keeps_pages(steps, select, before, at)
    :missing(code) => (code == 0x11 or code == 0x29)
      and every at in 0..steps.size { not is_sent_at(steps, select, at, code) }
    :repeated(code, at, again) => (code == 0x11 or code == 0x29)
      and at < again
      and is_sent_at(steps, select, at, code)
      and is_sent_at(steps, select, again, code)
    :display_on_too_early(at) => is_sent_at(steps, select, at, 0x29)
      and every earlier in 0..at { not is_sent_at(steps, select, earlier, 0x11) }
    :late_reset(at) => is_sent_after(steps, select, at, 0x01, 0x11) and stays_lit(steps, select, at)
    :late_sleep_in(at) =>
      is_sent_after(steps, select, at, 0x10, 0x11) and stays_lit(steps, select, at)
    :late_display_off(at) =>
      is_sent_after(steps, select, at, 0x28, 0x29) and stays_lit(steps, select, at)
    :ends_on_vendor_page(at) =>
      is_last_select_at(steps, select, at) and not is_standard_at(steps, select, steps.size)
    :delay_missing(at, min_ms) =>
      asks_for(steps, select, at, timing, min_ms) and not waits_at(steps, at + 1, 0)
    :delay_too_short(at, min_ms) => asks_for(steps, select, at - 1, timing, min_ms)
      and waits_at(steps, at, 0)
      and not waits_at(steps, at, min_ms)
  }
}

// Of several faults, this gives the first in NOTES.md's order. `before` is the sequence before a
// new patch, and is otherwise empty. With `may_be_dark`, a step that leaves the panel dark is let
// through, but only if nothing else is wrong.
pub fn find_fault(
  steps: [Step],
  select: PageSelect?,
  timing: [RequiredDelay],
  before: [Step],
  may_be_dark: Bool = false,
) -> Fault? {
  claim (result is none) == passes(steps, select, timing, before, may_be_dark)
  claim if result is some(fault) { is_true_of(fault, steps, select, timing, before) }

  earlier = find_bad_select(steps, select)
    else find_move(steps, select, before)
    else find_order_fault(steps, select)
  if earlier is not none { return earlier }

  later = find_vendor_ending(steps, select) else find_timing_fault(steps, select, timing)
  if may_be_dark and later is none { return none }
  find_dark_fault(steps, select) else later
}

fn find_order_fault(steps: [Step], select: PageSelect?) -> Fault? {
  claim (result is none) == wakes_in_order(steps, select)
  claim every timing: [RequiredDelay], before: [Step] {
    if result is some(fault) { is_true_of(fault, steps, select, timing, before) }
  }

  codes = standard_codes(steps, select)
  wake = codes.find(sleep_out) else return :missing(sleep_out)
  on = codes.find(display_on) else return :missing(display_on)
  for at, code in codes {
    if at > wake and code == sleep_out { return :repeated(sleep_out, wake, at) }
    if at > on and code == display_on { return :repeated(display_on, on, at) }
  }

  if on < wake { :display_on_too_early(on) } else { none }
}

pub fn find_dark_fault(steps: [Step], select: PageSelect?) -> Fault? {
  claim (result is none) == stays_lit(steps, select, steps.size)
  claim every timing: [RequiredDelay], before: [Step] {
    if result is some(fault) { is_true_of(fault, steps, select, timing, before) }
  }

  var is_awake = false, is_on = false
  for at, code in standard_codes(steps, select) {
    invariant is_awake == any earlier in 0..at { is_sent_at(steps, select, earlier, 0x11) }
    invariant is_on == any earlier in 0..at { is_sent_at(steps, select, earlier, 0x29) }

    if is_awake and code == reset { return :late_reset(at) }
    if is_awake and code == sleep_in { return :late_sleep_in(at) }
    if is_on and code == display_off { return :late_display_off(at) }
    if code == sleep_out { is_awake = true }
    if code == display_on { is_on = true }
  }

  none
}

fn find_timing_fault(steps: [Step], select: PageSelect?, timing: [RequiredDelay]) -> Fault? {
  claim (result is none) == keeps_timing(steps, select, timing)
  claim every before: [Step] {
    if result is some(fault) { is_true_of(fault, steps, select, timing, before) }
  }

  pages = pages_of(steps, select)
  for at, step in steps {
    min_ms = required_after(step, pages[at], select, timing) else continue
    some(:delay(delay)) = steps.get(at + 1) else return :delay_missing(at, min_ms)
    if delay.ms < min_ms { return :delay_too_short(at + 1, min_ms) }
  }

  none
}
