// Some controllers keep their registers on pages. A command called a select chooses the page that
// the commands after it go to.
import json { Json }
import ./sequence { Byte, Fault, Step }

pub type SelectCode = Byte
  where it is not 0x01 | 0x10 | 0x11 | 0x28 | 0x29,
    "can't be reset, sleep-in, sleep-out, display-off or display-on"

pub type Prefix = List<Byte> where it.size <= 8

// A select has this `code`, and its data is `prefix` and then the page.
pub data PageSelect is Json { code: SelectCode, prefix: Prefix = [], standard: Byte }

// ## The rules
// These are written from the ticket's words, and share no code with the checks below.

pub spec fn is_select_at(steps: [Step], select: PageSelect?, at: Int) -> Bool {
  0 <= at < steps.size and steps[at] is :command(command) and select?.code == command.code
}

// Whether the step at `at` is a select whose data isn't the prefix and one more byte.
pub spec fn is_bad_select_at(steps: [Step], select: PageSelect?, at: Int) -> Bool {
  is_select_at(steps, select, at)
    and steps[at] is :command(command)
    and select is some(form)
    and (command.data.size != form.prefix.size + 1
      or command.data[..form.prefix.size] != form.prefix)
}

// None of the first `count` steps is a bad select.
pub spec fn has_good_selects(steps: [Step], select: PageSelect?, count: Int) -> Bool {
  every at in 0..count { not is_bad_select_at(steps, select, at) }
}

// A controller without `page_select` has just the standard page, which is called 0 here.
pub spec fn standard_page_of(select: PageSelect?) -> Byte { select?.standard else 0 }

// The page that the controller is on once it has been sent the steps before `at`.
pub spec fn page_at(steps: [Step], select: PageSelect?, at: Int) -> Byte {
  if at <= 0 { return standard_page_of(select) }
  if is_select_at(steps, select, at - 1)
      and not is_bad_select_at(steps, select, at - 1)
      and steps[at - 1] is :command(command)
      and command.data.last() is some(page) {
    return page
  }

  page_at(steps, select, at - 1)
}

pub spec fn is_standard_at(steps: [Step], select: PageSelect?, at: Int) -> Bool {
  page_at(steps, select, at) == standard_page_of(select)
}

pub spec fn is_last_select_at(steps: [Step], select: PageSelect?, at: Int) -> Bool {
  is_select_at(steps, select, at)
    and every later in at + 1..steps.size { not is_select_at(steps, select, later) }
}

// ## The checks

pub fn standard_page(select: PageSelect?) -> Byte { select?.standard else 0 }

// Returns the page that each step is sent on, and then the one that the sequence ends on.
pub fn pages_of(steps: [Step], select: PageSelect?) -> List<Byte> {
  claim result.size == steps.size + 1
  claim every at in 0..=steps.size { result[at] == page_at(steps, select, at) }

  var page = standard_page(select)
  var pages: List<Byte> = [page]
  for at, step in steps {
    invariant page == page_at(steps, select, at) and pages.size == at + 1
    invariant every done in 0..=at { pages[done] == page_at(steps, select, done) }

    if select is some(form) and form.page_in(step) is some(next) { page = next }
    pages.push(page)
  }

  pages
}

pub fn find_bad_select(steps: [Step], select: PageSelect?) -> Fault? {
  claim (result is none) == has_good_selects(steps, select, steps.size)
  claim if result is some(fault) {
    fault is :bad_select(at)
      and is_bad_select_at(steps, select, at)
      and has_good_selects(steps, select, at)
  }

  form = try select
  :bad_select(try steps.find_where(step => step.sends(form.code) and form.page_in(step) is none))
}

pub fn find_vendor_ending(steps: [Step], select: PageSelect?) -> Fault? {
  claim (result is none) == is_standard_at(steps, select, steps.size)
  claim if result is some(fault) {
    fault is :ends_on_vendor_page(at) and is_last_select_at(steps, select, at)
  }

  form = try select
  if pages_of(steps, select)[steps.size] == form.standard { return none }
  :ends_on_vendor_page(try steps.find_last_where(step => step.sends(form.code)))
}

// Returns the page that this step selects, or none if it isn't a good select.
fn PageSelect.page_in(self, step: Step) -> Byte? {
  :command(command) = step else return none
  is_good = command.code == @code
    and command.data.size == @prefix.size + 1
    and command.data[..@prefix.size] == @prefix
  if is_good { command.data[@prefix.size] } else { none }
}
