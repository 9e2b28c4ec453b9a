// A model's timing table says which commands need a delay after them.
import json { Json }
import ./sequence { Byte, Milliseconds, Step }
import ./vendor_pages { PageSelect, standard_page }

// A row of the table. If several rows apply to a command, it has to meet them all.
pub data RequiredDelay { after_code: Byte, page: Byte? = none, min_ms: Milliseconds }
pub RequiredDelay is Json { null_is_none = false }

// A row can only have a page if its model has pages, and it isn't for the select's code.
pub fn RequiredDelay.fits(self, select: PageSelect?) -> Bool {
  @page is none or (select is some(form) and form.code != @after_code)
}

// Returns the longest delay that the table asks for after this step, which is sent on `page`.
pub fn required_after(
  step: Step,
  page: Byte,
  select: PageSelect?,
  timing: [RequiredDelay],
) -> Milliseconds? {
  claim every row in timing {
    if row.applies_to(step, page, select) { result is some(ms) and ms >= row.min_ms }
  }

  claim if result is some(ms) {
    any row in timing { row.applies_to(step, page, select) and row.min_ms == ms }
  }

  timing.filter(row => row.applies_to(step, page, select)).max_by(row => row.min_ms)?.min_ms
}

fn RequiredDelay.applies_to(self, step: Step, page: Byte, select: PageSelect?) -> Bool {
  if not step.sends(@after_code) { return false }
  if @page is some(only) { return page == only }
  select?.code == @after_code or page == standard_page(select)
}
