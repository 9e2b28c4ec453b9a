// Small panels that the tests share.
import ./patch { Edit, Placed, Removed }
import ./sequence { Byte, Command, Data, Delay, Milliseconds, Name, RequiredDelay, Step }
import ./vendor_pages { PageSelect }

pub fn command(name: Name, code: Byte, data: Data = []) -> Step {
  :command(Command { name, code, data })
}

pub fn delay(name: Name, ms: Milliseconds) -> Step { :delay(Delay { name, ms }) }

// The five that the checks know, and one that they don't.
pub const codes: [Byte; 6] = [0x01, 0x10, 0x11, 0x28, 0x29, 0xB0]

pub fn timing() -> List<RequiredDelay> {
  [RequiredDelay { after_code: 0x01, min_ms: 5 }, RequiredDelay { after_code: 0x11, min_ms: 120 }]
}

pub fn base() -> List<Step> {
  [
    command("reset", 0x01),
    delay("reset_wait", 5),
    command("gamma", 0xE0, [15, 31, 28]),
    command("sleep_out", 0x11),
    delay("wake_wait", 120),
    command("display_on", 0x29),
  ]
}

// As on an ILI9881C.
pub fn ili_select() -> PageSelect { PageSelect { code: 255, prefix: [152, 129], standard: 0 } }

pub fn to_page(name: Name, page: Byte) -> Step { command(name, 255, [152, 129, page]) }

// Its page 3 has registers with the codes of reset, sleep-out and display-on.
pub fn ili() -> List<Step> {
  [
    command("reset", 1),
    delay("reset_wait", 5),
    to_page("to_gip", 3),
    command("gip_01", 1, [0]),
    command("gip_11", 17, [0]),
    command("gip_29", 41, [0]),
    to_page("to_power", 1),
    command("vcom", 83, [120]),
    to_page("to_standard", 0),
    command("sleep_out", 17),
    delay("wake_wait", 120),
    command("display_on", 41),
  ]
}

pub fn replacing(target: Name, step: Step) -> Edit { :replace(Placed { target, step }) }
pub fn before(target: Name, step: Step) -> Edit { :insert_before(Placed { target, step }) }
pub fn after(target: Name, step: Step) -> Edit { :insert_after(Placed { target, step }) }
pub fn removing(target: Name) -> Edit { :remove(Removed { target }) }
