// An init sequence, and the checks that it has to pass before a station may play it.
import json { Json }
import ./vendor_pages {
  PageSelect, find_bad_select, find_move, has_moved, keeps_pages, find_vendor_ending,
  has_good_selects, is_bad_select_at, is_last_select_at, is_standard_at, page_at, pages_of,
  standard_codes, standard_page, is_select_at,
}

// A step's name is how a patch finds it, and how a refusal points to it.
pub type Name = Text where 1 <= it.size <= 100
pub type Byte = Int where 0 <= it <= 255
pub type Data = List<Byte> where it.size <= 4_096
pub type Milliseconds = Int where 1 <= it <= 600_000

pub type Step = command(Command) | delay(Delay)
pub data Command { name: Name, code: Byte, data: Data = [] }
pub data Delay { name: Name, ms: Milliseconds }
pub Step is Json { tag = :member("type") }

// A row of a model's timing table. If several rows apply to a command, it has to meet them all.
pub data RequiredDelay { after_code: Byte, page: Byte? = none, min_ms: Milliseconds }
pub RequiredDelay is Json { null_is_none = false }

// A row can only have a page if its model has pages, and it isn't for the select's code.
pub fn RequiredDelay.fits(self, select: PageSelect?) -> Bool {
  @page is none or (select is some(form) and form.code != @after_code)
}

// The codes of MIPI's Display Command Set. They only mean this on the standard page.
pub const reset: Byte = 0x01
pub const sleep_in: Byte = 0x10
pub const sleep_out: Byte = 0x11
pub const display_off: Byte = 0x28
pub const display_on: Byte = 0x29

pub fn Step.name(self) -> read Name {
  // The rules about names rely on this function, so it has claims of its own.
  claim if self is :command(command) { result == command.name }
  claim if self is :delay(delay) { result == delay.name }

  match self {
    :command(command) => command.name
    :delay(delay) => delay.name
  }
}

pub fn Step.sends(self, code: Byte) -> Bool { self is :command(command) and command.code == code }

// ## The rules
// These are written from the spec's words, and share no code with the checks below.

pub spec fn has_code_at(steps: [Step], at: Int, code: Int) -> Bool {
  0 <= at < steps.size and steps[at] is :command(command) and command.code == code
}

// On a vendor page a code is just a register, so a command only counts on the standard one.
pub spec fn is_sent_at(steps: [Step], select: PageSelect?, at: Int, code: Int) -> Bool {
  has_code_at(steps, at, code) and is_standard_at(steps, select, at)
}

pub spec fn applies_at(steps: [Step], select: PageSelect?, at: Int, row: RequiredDelay) -> Bool {
  has_code_at(steps, at, row.after_code)
    and if row.page is some(page) {
      page_at(steps, select, at) == page
    } else {
      is_select_at(steps, select, at) or is_standard_at(steps, select, at)
    }
}

pub spec fn waits_at(steps: [Step], at: Int, least: Int) -> Bool {
  0 <= at < steps.size and steps[at] is :delay(delay) and delay.ms >= least
}

pub spec fn is_sent_once(steps: [Step], select: PageSelect?, code: Int) -> Bool {
  any at in 0..steps.size {
    is_sent_at(steps, select, at, code) and every other in 0..steps.size {
      if is_sent_at(steps, select, other, code) { other == at }
    }
  }
}

pub spec fn wakes_in_order(steps: [Step], select: PageSelect?) -> Bool {
  is_sent_once(steps, select, 0x11)
    and is_sent_once(steps, select, 0x29)
    and every on in 0..steps.size {
      if is_sent_at(steps, select, on, 0x29) {
        any wake in 0..on { is_sent_at(steps, select, wake, 0x11) }
      }
    }
}

pub spec fn keeps_timing(steps: [Step], select: PageSelect?, timing: [RequiredDelay]) -> Bool {
  every at in 0..steps.size {
    every row in timing {
      if applies_at(steps, select, at, row) { waits_at(steps, at + 1, row.min_ms) }
    }
  }
}

// Whether the step at `at` sends `code`, and some step before it sends `earlier_code`.
pub spec fn is_sent_after(
  steps: [Step],
  select: PageSelect?,
  at: Int,
  code: Int,
  earlier_code: Int,
) -> Bool {
  is_sent_at(steps, select, at, code)
    and any earlier in 0..at { is_sent_at(steps, select, earlier, earlier_code) }
}

// None of the first `count` steps is a reset or a sleep-in after sleep-out, or a display-off after
// display-on.
pub spec fn stays_lit(steps: [Step], select: PageSelect?, count: Int) -> Bool {
  every at in 0..count {
    not is_sent_after(steps, select, at, 0x01, 0x11)
      and not is_sent_after(steps, select, at, 0x10, 0x11)
      and not is_sent_after(steps, select, at, 0x28, 0x29)
  }
}

// Whatever any version of this program has stored is well formed, though it may not stay lit.
pub spec fn is_well_formed(steps: [Step], select: PageSelect?, timing: [RequiredDelay]) -> Bool {
  has_good_selects(steps, select, steps.size)
    and wakes_in_order(steps, select)
    and is_standard_at(steps, select, steps.size)
    and keeps_timing(steps, select, timing)
}

pub spec fn is_safe(steps: [Step], select: PageSelect?, timing: [RequiredDelay]) -> Bool {
  is_well_formed(steps, select, timing) and stays_lit(steps, select, steps.size)
}

// This isn't part of `is_safe`, which is tested on every read: comparing each pair would be slow.
pub spec fn has_unique_names(steps: [Step]) -> Bool {
  every at in 0..steps.size {
    every earlier in 0..at { steps[earlier].name() != steps[at].name() }
  }
}

// ## The checks

// A well-formed sequence, with the table and the pages that it was checked against. One that's read
// from JSON, as from a row or a cache, is checked again. It may leave the panel dark, since old
// rows have to open.
pub type Checked {
  pub readonly steps: List<Step>,
  pub readonly timing: List<RequiredDelay>,
  pub readonly page_select: PageSelect? = none,
}
  // This means `is_well_formed`, which would be too slow to test on every read.
  claim find_damage(@steps, @page_select, @timing) is none
  claim every row in @timing { row.fits(@page_select) }

pub Checked is Json

// For the sequence that a new patch leaves, or for a new base, whose `before` is empty.
pub fn check(
  steps: [Step],
  select: PageSelect?,
  timing: [RequiredDelay],
  before: [Step],
) -> Checked {
  proved require every row in timing { row.fits(select) }
  claim succeeds
    == (is_safe(steps, select, timing) and keeps_pages(steps, select, before, steps.size))
  claim if succeeds {
    result.steps == steps and result.page_select == select and result.timing == timing
  }

  claim if fails Fault(fault) { is_true_of(fault, steps, select, timing, before) }

  if find_fault(steps, select, timing, before) is some(fault) { fail fault }
  Checked { steps, timing, page_select: select }
}

// For what was accepted earlier.
pub fn check_stored(steps: [Step], select: PageSelect?, timing: [RequiredDelay]) -> Checked {
  proved require every row in timing { row.fits(select) }
  claim succeeds == is_well_formed(steps, select, timing)
  claim if succeeds {
    result.steps == steps and result.page_select == select and result.timing == timing
  }

  if find_damage(steps, select, timing) is some(fault) { fail fault }
  Checked { steps, timing, page_select: select }
}

// `at`, `again` and `last_select` are positions in the sequence that was checked.
pub type Fault =
  | bad_select(at: Size)
  | page_changed(at: Size, from: Byte, to: Byte)
  | missing(code: Byte)
  | repeated(code: Byte, at: Size, again: Size)
  | display_on_too_early(at: Size)
  | late_reset(at: Size)
  | late_sleep_in(at: Size)
  | late_display_off(at: Size)
  | ends_on_vendor_page(last_select: Size)
  | delay_missing(at: Size, min_ms: Milliseconds)
  | delay_too_short(at: Size, min_ms: Milliseconds)

pub spec fn asks_for(
  steps: [Step],
  select: PageSelect?,
  at: Int,
  timing: [RequiredDelay],
  min_ms: Int,
) -> Bool {
  any row in timing { applies_at(steps, select, at, row) and row.min_ms == min_ms }
}

// What a fault says about the steps that it points to.
pub spec fn is_true_of(
  fault: Fault,
  steps: [Step],
  select: PageSelect?,
  timing: [RequiredDelay],
  before: [Step],
) -> Bool {
  match fault {
    :bad_select(at) => is_bad_select_at(steps, select, at) and has_good_selects(steps, select, at)
    :page_changed(at, _, _) =>
      has_moved(steps, select, before, at) and keeps_pages(steps, select, before, at)
    :missing(code) => (code == 0x11 or code == 0x29)
      and every at in 0..steps.size { not is_sent_at(steps, select, at, code) }
    :repeated(code, at, again) => (code == 0x11 or code == 0x29)
      and at < again
      and is_sent_at(steps, select, at, code)
      and is_sent_at(steps, select, again, code)
    :display_on_too_early(at) => is_sent_at(steps, select, at, 0x29)
      and every earlier in 0..at { not is_sent_at(steps, select, earlier, 0x11) }
    :late_reset(at) => is_sent_after(steps, select, at, 0x01, 0x11) and stays_lit(steps, select, at)
    :late_sleep_in(at) =>
      is_sent_after(steps, select, at, 0x10, 0x11) and stays_lit(steps, select, at)
    :late_display_off(at) =>
      is_sent_after(steps, select, at, 0x28, 0x29) and stays_lit(steps, select, at)
    :ends_on_vendor_page(at) =>
      is_last_select_at(steps, select, at) and not is_standard_at(steps, select, steps.size)
    :delay_missing(at, min_ms) =>
      asks_for(steps, select, at, timing, min_ms) and not waits_at(steps, at + 1, 0)
    :delay_too_short(at, min_ms) => asks_for(steps, select, at - 1, timing, min_ms)
      and waits_at(steps, at, 0)
      and not waits_at(steps, at, min_ms)
  }
}

pub fn find_fault(
  steps: [Step],
  select: PageSelect?,
  timing: [RequiredDelay],
  before: [Step],
) -> Fault? {
  claim (result is none)
    == (is_safe(steps, select, timing) and keeps_pages(steps, select, before, steps.size))
  claim if result is some(fault) { is_true_of(fault, steps, select, timing, before) }

  find_bad_select(steps, select)
    else find_move(steps, select, before)
    else find_order_fault(steps, select)
    else find_dark_fault(steps, select)
    else find_vendor_ending(steps, select)
    else find_timing_fault(steps, select, timing)
}

// Whether `find_fault` would find nothing, if it didn't look for a step that leaves the panel dark.
pub fn passes_but_for_dark(
  steps: [Step],
  select: PageSelect?,
  timing: [RequiredDelay],
  before: [Step],
) -> Bool {
  claim result
    == (is_well_formed(steps, select, timing) and keeps_pages(steps, select, before, steps.size))

  find_damage(steps, select, timing) is none and find_move(steps, select, before) is none
}

// Finds a fault that no version of this program has accepted.
fn find_damage(steps: [Step], select: PageSelect?, timing: [RequiredDelay]) -> Fault? {
  claim (result is none) == is_well_formed(steps, select, timing)

  find_bad_select(steps, select)
    else find_order_fault(steps, select)
    else find_vendor_ending(steps, select)
    else find_timing_fault(steps, select, timing)
}

fn find_order_fault(steps: [Step], select: PageSelect?) -> Fault? {
  claim (result is none) == wakes_in_order(steps, select)
  claim every timing: [RequiredDelay], before: [Step] {
    if result is some(fault) { is_true_of(fault, steps, select, timing, before) }
  }

  codes = standard_codes(steps, select)
  wake = codes.find(sleep_out) else return :missing(sleep_out)
  on = codes.find(display_on) else return :missing(display_on)
  for at, code in codes {
    if at > wake and code == sleep_out { return :repeated(sleep_out, wake, at) }
    if at > on and code == display_on { return :repeated(display_on, on, at) }
  }

  if on < wake { :display_on_too_early(on) } else { none }
}

pub fn find_dark_fault(steps: [Step], select: PageSelect?) -> Fault? {
  claim (result is none) == stays_lit(steps, select, steps.size)
  claim every timing: [RequiredDelay], before: [Step] {
    if result is some(fault) { is_true_of(fault, steps, select, timing, before) }
  }

  var is_awake = false, is_on = false
  for at, code in standard_codes(steps, select) {
    invariant is_awake == any earlier in 0..at { is_sent_at(steps, select, earlier, 0x11) }
    invariant is_on == any earlier in 0..at { is_sent_at(steps, select, earlier, 0x29) }

    if is_awake and code == reset { return :late_reset(at) }
    if is_awake and code == sleep_in { return :late_sleep_in(at) }
    if is_on and code == display_off { return :late_display_off(at) }
    if code == sleep_out { is_awake = true }
    if code == display_on { is_on = true }
  }

  none
}

fn find_timing_fault(steps: [Step], select: PageSelect?, timing: [RequiredDelay]) -> Fault? {
  claim (result is none) == keeps_timing(steps, select, timing)
  claim every before: [Step] {
    if result is some(fault) { is_true_of(fault, steps, select, timing, before) }
  }

  pages = pages_of(steps, select)
  for at, step in steps {
    min_ms = required_after(step, pages[at], select, timing) else continue
    some(:delay(delay)) = steps.get(at + 1) else return :delay_missing(at, min_ms)
    if delay.ms < min_ms { return :delay_too_short(at + 1, min_ms) }
  }

  none
}

// Returns the longest delay that the table asks for after this step, which is sent on `page`.
fn required_after(
  step: Step,
  page: Byte,
  select: PageSelect?,
  timing: [RequiredDelay],
) -> Milliseconds? {
  claim every row in timing {
    if row.applies_to(step, page, select) { result is some(ms) and ms >= row.min_ms }
  }

  claim if result is some(ms) {
    any row in timing { row.applies_to(step, page, select) and row.min_ms == ms }
  }

  timing.filter(row => row.applies_to(step, page, select)).max_by(row => row.min_ms)?.min_ms
}

fn RequiredDelay.applies_to(self, step: Step, page: Byte, select: PageSelect?) -> Bool {
  if not step.sends(@after_code) { return false }
  if @page is some(only) { return page == only }
  select?.code == @after_code or page == standard_page(select)
}
