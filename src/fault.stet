// What a check can find wrong with a sequence. refusal.stet puts it in words.
import ./sequence { Byte, Milliseconds }

// `at`, `again` and `last_select` are positions in the sequence that was checked.
pub type Fault =
  | bad_select(at: Size)
  | page_changed(at: Size, from: Byte, to: Byte)
  | missing(code: Byte)
  | repeated(code: Byte, at: Size, again: Size)
  | display_on_too_early(at: Size)
  | late_reset(at: Size)
  | late_sleep_in(at: Size)
  | late_display_off(at: Size)
  | ends_on_vendor_page(last_select: Size)
  | delay_missing(at: Size, min_ms: Milliseconds)
  | delay_too_short(at: Size, min_ms: Milliseconds)
