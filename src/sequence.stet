// An init sequence is a list of steps. Each sends the panel's controller a command, or waits.
import json { Json }

// A step's name is how a patch finds it, and how a refusal points to it.
pub type Name = Text where 1 <= it.size <= 100
pub type Byte = Int where 0 <= it <= 255
pub type Data = List<Byte> where it.size <= 4_096
pub type Milliseconds = Int where 1 <= it <= 600_000

pub type Step = command(Command) | delay(Delay)
pub data Command { name: Name, code: Byte, data: Data = [] }
pub data Delay { name: Name, ms: Milliseconds }
pub Step is Json { tag = :member("type") }

// The codes of MIPI's Display Command Set. They only mean this on the standard page.
pub const reset: Byte = 0x01
pub const sleep_in: Byte = 0x10
pub const sleep_out: Byte = 0x11
pub const display_off: Byte = 0x28
pub const display_on: Byte = 0x29

pub fn Step.name(self) -> read Name {
  // The rules about names rely on this function, so it has claims of its own.
  claim if self is :command(command) { result == command.name }
  claim if self is :delay(delay) { result == delay.name }

  match self {
    :command(command) => command.name
    :delay(delay) => delay.name
  }
}

pub fn Step.sends(self, code: Byte) -> Bool { self is :command(command) and command.code == code }
