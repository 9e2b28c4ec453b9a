// Some controllers keep their registers on pages. A command called a select chooses the page that
// the commands after it go to.
import json { Json }
import ./fault { Fault }
import ./sequence { Byte, Step }

pub type SelectCode = Byte
  where it is not 0x01 | 0x10 | 0x11 | 0x28 | 0x29,
    "can't be reset, sleep-in, sleep-out, display-off or display-on"

pub type Prefix = List<Byte> where it.size <= 8

// A select has this `code`, and its data is `prefix` and then the page.
pub data PageSelect is Json { code: SelectCode, prefix: Prefix = [], standard: Byte }

// ## The rules
// These follow README.md's section on vendor pages, and share no code with the checks below.

pub spec fn is_select_at(steps: [Step], select: PageSelect?, at: Int) -> Bool {
  0 <= at < steps.size and steps[at] is :command(command) and select?.code == command.code
}

// Whether the step at `at` is a select whose data isn't the prefix and one more byte.
pub spec fn is_bad_select_at(steps: [Step], select: PageSelect?, at: Int) -> Bool {
  is_select_at(steps, select, at)
    and steps[at] is :command(command)
    and select is some(form)
    and (command.data.size != form.prefix.size + 1
      or command.data[..form.prefix.size] != form.prefix)
}

// None of the first `count` steps is a bad select.
pub spec fn has_good_selects(steps: [Step], select: PageSelect?, count: Int) -> Bool {
  every at in 0..count { not is_bad_select_at(steps, select, at) }
}

// A controller without `page_select` has just the standard page, which is called 0 here.
pub spec fn standard_page_of(select: PageSelect?) -> Byte { select?.standard else 0 }

// The page that the controller is on once it has been sent the steps before `at`.
pub spec fn page_at(steps: [Step], select: PageSelect?, at: Int) -> Byte {
  if at <= 0 { return standard_page_of(select) }
  if is_select_at(steps, select, at - 1)
      and not is_bad_select_at(steps, select, at - 1)
      and steps[at - 1] is :command(command)
      and command.data.last() is some(page) {
    return page
  }

  page_at(steps, select, at - 1)
}

pub spec fn is_standard_at(steps: [Step], select: PageSelect?, at: Int) -> Bool {
  page_at(steps, select, at) == standard_page_of(select)
}

pub spec fn has_code_at(steps: [Step], at: Int, code: Int) -> Bool {
  0 <= at < steps.size and steps[at] is :command(command) and command.code == code
}

// On a vendor page a code is just a register, so a command only counts on the standard one.
pub spec fn is_sent_at(steps: [Step], select: PageSelect?, at: Int, code: Int) -> Bool {
  has_code_at(steps, at, code) and is_standard_at(steps, select, at)
}

pub spec fn is_last_select_at(steps: [Step], select: PageSelect?, at: Int) -> Bool {
  is_select_at(steps, select, at)
    and every later in at + 1..steps.size { not is_select_at(steps, select, later) }
}

// Whether the step at `at` is a command other than a select.
pub spec fn is_write_at(steps: [Step], select: PageSelect?, at: Int) -> Bool {
  0 <= at < steps.size and steps[at] is :command(_) and not is_select_at(steps, select, at)
}

// Whether the step at `at` is a write, and `before` had a write of that name on another page.
pub spec fn has_moved(steps: [Step], select: PageSelect?, before: [Step], at: Int) -> Bool {
  is_write_at(steps, select, at) and any was in 0..before.size {
    is_write_at(before, select, was)
      and before[was].name() == steps[at].name()
      and page_at(before, select, was) != page_at(steps, select, at)
  }
}

// None of the first `count` steps has moved to another page.
pub spec fn keeps_pages(steps: [Step], select: PageSelect?, before: [Step], count: Int) -> Bool {
  every at in 0..count { not has_moved(steps, select, before, at) }
}

// A page lasts until the next select.
proof fn page_lasts(steps: [Step], select: PageSelect?, from: Int, to: Int) {
  require from <= to
  decreases to - from
  claim if every at in from..to { not is_select_at(steps, select, at) } {
    page_at(steps, select, to) == page_at(steps, select, from)
  }

  if from < to { page_lasts(steps, select, from, to - 1) }
}

// ## The checks

pub fn standard_page(select: PageSelect?) -> Byte { select?.standard else 0 }

// Returns the page that each step is sent on.
pub fn pages_of(steps: [Step], select: PageSelect?) -> List<Byte> {
  claim result.size == steps.size
  claim every at in 0..steps.size { result[at] == page_at(steps, select, at) }

  var page = standard_page(select), pages = List<Byte>()
  for at, step in steps {
    invariant page == page_at(steps, select, at) and pages.size == at

    pages.push(page)
    if select is some(form) and form.page_in(step) is some(next) { page = next }
  }

  pages
}

// Returns each step's code, or none if it's a delay or is sent on a vendor page.
pub fn standard_codes(steps: [Step], select: PageSelect?) -> List<Byte?> {
  claim result.size == steps.size
  claim every at in 0..steps.size {
    every code: Byte { (result[at] == code) == is_sent_at(steps, select, at, code) }
  }

  pages = pages_of(steps, select)
  List.filled_by(steps.size, at => {
    :command(command) = steps[at] else return none
    if pages[at] == standard_page(select) { command.code } else { none }
  })
}

pub fn find_bad_select(steps: [Step], select: PageSelect?) -> Fault? {
  claim (result is none) == has_good_selects(steps, select, steps.size)
  claim if result is some(fault) {
    fault is :bad_select(at)
      and is_bad_select_at(steps, select, at)
      and has_good_selects(steps, select, at)
  }

  form = try select
  :bad_select(try steps.find_where(step => step.sends(form.code) and form.page_in(step) is none))
}

pub fn find_move(steps: [Step], select: PageSelect?, before: [Step]) -> Fault? {
  claim (result is none) == keeps_pages(steps, select, before, steps.size)
  claim if result is some(fault) {
    fault is :page_changed(at, _, _)
      and has_moved(steps, select, before, at)
      and keeps_pages(steps, select, before, at)
  }

  form = try select
  if before.is_empty() { return none }  // This only saves time, whenever a sequence is read.
  (old_pages, pages) = (pages_by_name(before, form), pages_of(steps, select))
  for at, step in steps {
    if not form.is_write(step) { continue }
    was_on = old_pages.get(step.name()) else continue
    if was_on.first_where(page => page != pages[at]) is some(from) {
      return :page_changed(at, from, pages[at])
    }
  }

  none
}

// Returns the pages of the writes. A name has just one, unless its base was stored by hand.
fn pages_by_name(steps: [Step], form: PageSelect) -> Map<Text, List<Byte>> {
  claim lists_pages(result, steps, form, steps.size)

  pages = pages_of(steps, form)
  var found = Map<Text, List<Byte>>()
  for at, step in steps {
    invariant lists_pages(found, steps, form, at)

    if form.is_write(step) { found.get_or_insert(step.name(), []).push(pages[at]) }
  }

  found
}

// Whether `found` has the name and the page of each write in the first `count` steps, and no more.
spec fn lists_pages(
  found: Map<Text, List<Byte>>,
  steps: [Step],
  form: PageSelect,
  count: Int,
) -> Bool {
  (every at in 0..count {
    if is_write_at(steps, form, at) {
      found.get(steps[at].name()) is some(pages) and pages.has(page_at(steps, form, at))
    }
  })
    and every name, pages in found {
      every page in pages {
        any at in 0..count {
          is_write_at(steps, form, at)
            and steps[at].name() == name
            and page_at(steps, form, at) == page
        }
      }
    }
}

pub fn find_vendor_ending(steps: [Step], select: PageSelect?) -> Fault? {
  proved require has_good_selects(steps, select, steps.size)
  claim (result is none) == is_standard_at(steps, select, steps.size)
  claim if result is some(fault) {
    fault is :ends_on_vendor_page(at) and is_last_select_at(steps, select, at)
  }

  form = try select
  last = try steps.find_last_where(step => step.sends(form.code))
  proof page_lasts(steps, select, last + 1, steps.size)  // So only this select matters.
  if form.page_in(steps[last]) == form.standard { none } else { :ends_on_vendor_page(last) }
}

fn PageSelect.is_write(self, step: Step) -> Bool { step is :command(_) and not step.sends(@code) }

// Returns the page that this step selects, or none if it isn't a good select.
fn PageSelect.page_in(self, step: Step) -> Byte? {
  :command(command) = step else return none
  is_good = command.code == @code
    and command.data.size == @prefix.size + 1
    and command.data[..@prefix.size] == @prefix
  if is_good { command.data[@prefix.size] } else { none }
}
