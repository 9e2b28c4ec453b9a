// Compares a copy with its source, the batch that it's copied from. Patches can pass every check on
// a revised base, and still do something there that their author never saw.
import ./patch { Edit, position_of }
import ./revision { Patches }
import ./sequence { Byte, Step }
import ./vendor_pages { PageSelect, is_standard_at, is_write_at, page_at }

// ## The rules
// These are written from the ticket's words, and share no code with the checks below.

// Whether the edit inserts a step of this name, or gives one as a replacement.
spec fn gives(change: Edit, name: Str) -> Bool {
  change is :replace(new) | :insert_before(new) | :insert_after(new) and new.step.name() == name
}

spec fn is_given(patches: Patches, name: Str) -> Bool {
  any _, given in patches {
    any change in given.edits.value { gives(change, name) }
  }
}

// This is none on the standard page, whatever its number.
spec fn vendor_page_at(steps: [Step], select: PageSelect?, at: Int) -> Byte? {
  if is_standard_at(steps, select, at) { none } else { page_at(steps, select, at) }
}

// A batch's last revision, and its model's `page_select`.
pub spec data Sent { steps: List<Step>, select: PageSelect? }

// Whether the copy's step at `at` is a patch's, is a write in both models, and is on another page
// in the source. If a base that was stored by hand repeats a name, only the first can be a patch's.
pub spec fn has_strayed(copied: Sent, source: Sent, patches: Patches, at: Int) -> Bool {
  is_write_at(copied.steps, copied.select, at)
    and is_write_at(copied.steps, source.select, at)
    and is_given(patches, copied.steps[at].name())
    and position_of(copied.steps, copied.steps[at].name()) == at
    and position_of(source.steps, copied.steps[at].name()) is some(was)
    and vendor_page_at(copied.steps, copied.select, at)
      != vendor_page_at(source.steps, source.select, was)
}

// None of the copy's first `count` steps has strayed.
pub spec fn keeps_writes(copied: Sent, source: Sent, patches: Patches, count: Int) -> Bool {
  every at in 0..count { not has_strayed(copied, source, patches, at) }
}
