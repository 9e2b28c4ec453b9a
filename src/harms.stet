// Proofs that the rules prevent the harms that they're there for. None of this runs.
import ./rules { applies_at, is_safe, waits_at }
import ./sequence { Byte, Step }
import ./timing_table { RequiredDelay }
import ./vendor_pages {
  PageSelect, has_code_at, has_good_selects, is_sent_at, is_standard_at, keeps_pages, page_at,
}

// ## Waking up

// Display-on always comes after sleep-out and the wait that the table asks for.
pub proof fn display_on_follows_the_wait(
  steps: [Step],
  select: PageSelect?,
  timing: [RequiredDelay],
  on: Int,
) {
  require is_safe(steps, select, timing), is_sent_at(steps, select, on, 0x29)
  claim any wake in 0..on {
    is_sent_at(steps, select, wake, 0x11) and every row in timing {
      if row.after_code == 0x11 and (row.page is none or row.page == select?.standard) {
        wake + 1 < on and waits_at(steps, wake + 1, row.min_ms)
      }
    }
  }
}

// ## What a panel does with a sequence
// This follows the controller from one step to the next, and knows nothing of the rules.

// Whether it's out of sleep once it has been sent `count` steps. A reset puts it back to sleep.
spec fn is_awake_after(steps: [Step], select: PageSelect?, count: Int) -> Bool {
  if count <= 0 { return false }
  if is_sent_at(steps, select, count - 1, 0x01) or is_sent_at(steps, select, count - 1, 0x10) {
    return false
  }

  is_sent_at(steps, select, count - 1, 0x11) or is_awake_after(steps, select, count - 1)
}

// A reset also turns the display off.
spec fn is_on_after(steps: [Step], select: PageSelect?, count: Int) -> Bool {
  if count <= 0 { return false }
  if is_sent_at(steps, select, count - 1, 0x01) or is_sent_at(steps, select, count - 1, 0x28) {
    return false
  }

  is_sent_at(steps, select, count - 1, 0x29) or is_on_after(steps, select, count - 1)
}

// A good panel mustn't be dark when it's tested. From a safe sequence's display-on to its end, the
// panel is awake and on.
pub proof fn panel_is_lit(steps: [Step], select: PageSelect?, timing: [RequiredDelay], count: Int) {
  require is_safe(steps, select, timing)
  claim if any at in 0..count { is_sent_at(steps, select, at, 0x11) } {
    is_awake_after(steps, select, count)
  }

  claim if any at in 0..count { is_sent_at(steps, select, at, 0x29) } {
    is_awake_after(steps, select, count) and is_on_after(steps, select, count)
  }

  if count > 0 { panel_is_lit(steps, select, timing, count - 1) }
}

// ## What a controller is sent
// These look at the selects' own bytes, and know nothing of how a page is worked out.

// Whether `data` is in the latest select before `at`. A sequence begins as if it had selected the
// standard page.
spec fn is_selected_by(steps: [Step], form: PageSelect, at: Int, data: [Byte]) -> Bool {
  if at <= 0 { return data == form.prefix[..] + [form.standard] }
  if steps.get(at - 1) is some(:command(sent)) and sent.code == form.code {
    return data == sent.data
  }

  is_selected_by(steps, form, at - 1, data)
}

proof fn select_gives_the_page(steps: [Step], form: PageSelect, at: Int, data: [Byte]) {
  require has_good_selects(steps, form, steps.size), 0 <= at <= steps.size
  claim is_selected_by(steps, form, at, data)
    == (data == form.prefix[..] + [page_at(steps, form, at)])

  if at > 0 { select_gives_the_page(steps, form, at - 1, data) }
}

// The station's tests mustn't write to a vendor page. A safe sequence leaves the standard one
// selected.
pub proof fn leaves_the_standard_page(steps: [Step], form: PageSelect, timing: [RequiredDelay]) {
  require is_safe(steps, form, timing)
  claim is_selected_by(steps, form, steps.size, form.prefix[..] + [form.standard])
}

// A write mustn't go to another page's register. If a patch passes `keeps_pages`, the latest select
// before a write has the same bytes as it had before the patch.
pub proof fn write_keeps_its_select(
  steps: [Step],
  form: PageSelect,
  before: [Step],
  at: Int,
  was: Int,
  data: [Byte],
) {
  require has_good_selects(steps, form, steps.size), has_good_selects(before, form, before.size)
  require keeps_pages(steps, form, before, steps.size)
  require 0 <= at < steps.size, 0 <= was < before.size
  claim if steps[at] is :command(new)
      and before[was] is :command(earlier)
      and new.name == earlier.name
      and new.code != form.code
      and earlier.code != form.code {
    is_selected_by(steps, form, at, data) == is_selected_by(before, form, was, data)
  }

  // On each side the bytes are the prefix and the page, and the two pages are the same.
  select_gives_the_page(steps, form, at, data)    // after the patch
  select_gives_the_page(before, form, was, data)  // before it
}

// ## Models without pages

// For a model without `page_select`, a code alone decides what a command is and which rows apply,
// and the three rules about pages refuse nothing.
pub proof fn changes_nothing_without_pages(steps: [Step], before: [Step]) {
  claim every at: Int, code: Int {
    is_sent_at(steps, none, at, code) == has_code_at(steps, at, code)
  }

  claim every at: Int, row: RequiredDelay {
    if row.fits(none) {
      applies_at(steps, none, at, row) == has_code_at(steps, at, row.after_code)
    }
  }

  claim has_good_selects(steps, none, steps.size)
    and keeps_pages(steps, none, before, steps.size)
    and is_standard_at(steps, none, steps.size)
}
