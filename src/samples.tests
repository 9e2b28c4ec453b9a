// The steps, panels and edits that the tests share.
import ./checks { Checked }
import ./patch { Edit, Placed, Removed }
import ./revision
import ./sequence { Byte, Command, Data, Delay, Milliseconds, Name, Step }
import ./timing_table { RequiredDelay }
import ./vendor_pages { PageSelect }

// ## Steps

pub fn command(name: Name, code: Byte, data: Data = []) -> Step {
  :command(Command { name, code, data })
}

pub fn delay(name: Name, ms: Milliseconds) -> Step { :delay(Delay { name, ms }) }

pub fn new_gamma() -> Step { command("gamma", 0xE0, [14, 30, 27]) }
pub fn vcom() -> Step { command("vcom", 197, [62]) }
pub fn te_on() -> Step { command("te_on", 53, [0]) }
pub fn nap() -> Step { command("nap", 0x10) }
pub fn off() -> Step { command("off", 0x28) }

pub fn short_delays(count: Size) -> List<Step> { List.filled_by(count, n => delay("wait {n}", 1)) }

pub fn without(steps: [Step], name: Str) -> List<Step> { steps.filter(step => step.name() != name) }

// The five that the checks know, and one that they don't.
pub const codes: [Byte; 6] = [0x01, 0x10, 0x11, 0x28, 0x29, 0xB0]

// ## The sample panel, which is README.md's TFT-240

pub fn timing() -> List<RequiredDelay> {
  [RequiredDelay { after_code: 0x01, min_ms: 5 }, RequiredDelay { after_code: 0x11, min_ms: 120 }]
}

pub fn base() -> List<Step> {
  [
    command("reset", 0x01),
    delay("reset_wait", 5),
    command("gamma", 0xE0, [15, 31, 28]),
    command("sleep_out", 0x11),
    delay("wake_wait", 120),
    command("display_on", 0x29),
  ]
}

pub fn checked_base() -> Checked { revision.check_base(base(), none, timing()) }

// The sample panel, with these steps in place of the ones that have their names.
pub fn base_with(changed: [Step]) -> List<Step> {
  base().map(step => changed.first_where(new => new.name() == step.name()) else step)
}

pub fn with_new_gamma() -> List<Step> { base_with([new_gamma()]) }

// ## Panels with vendor pages

// As on an ILI9881C.
pub fn ili_select() -> PageSelect { PageSelect { code: 255, prefix: [152, 129], standard: 0 } }

pub fn to_page(name: Name, page: Byte) -> Step { command(name, 255, [152, 129, page]) }

// Its page 3 has registers with the codes of reset, sleep-out and display-on.
pub fn ili() -> List<Step> {
  [
    command("reset", 1),
    delay("reset_wait", 5),
    to_page("to_gip", 3),
    command("gip_01", 1, [0]),
    command("gip_11", 17, [0]),
    command("gip_29", 41, [0]),
    to_page("to_power", 1),
    command("vcom", 83, [120]),
    to_page("to_standard", 0),
    command("sleep_out", 17),
    delay("wake_wait", 120),
    command("display_on", 41),
  ]
}

// The sample panel, with a write on page 1 before its gamma.
pub fn paged_base() -> List<Step> {
  base()[..2]
    + [to_page("to_power", 1), command("vcom", 83, [120]), to_page("to_standard", 0)]
    + base()[2..]
}

// ## Edits

pub fn replacing(target: Name, step: Step) -> Edit { :replace(Placed { target, step }) }
pub fn before(target: Name, step: Step) -> Edit { :insert_before(Placed { target, step }) }
pub fn after(target: Name, step: Step) -> Edit { :insert_after(Placed { target, step }) }
pub fn removing(target: Name) -> Edit { :remove(Removed { target }) }

// A patch that sets the wait after sleep-out.
pub fn waiting(ms: Milliseconds) -> List<Edit> { [replacing("wake_wait", delay("wake_wait", ms))] }
