import ./samples { base, command, delay, timing }

fn wake() -> Step { command("wake", 0x11) }
fn on() -> Step { command("on", 0x29) }

// For a base without pages.
fn fault_in(steps: [Step], rows: [RequiredDelay]) -> Fault? {
  find_fault(steps, none, rows, before: [])
}

expect fault_in(base(), timing()) is none
expect fault_in([wake(), on()], []) is none

test "there's one sleep-out, and then one display-on" {
  expect fault_in([], []) == :missing(0x11)
  expect fault_in([on()], []) == :missing(0x11)
  expect fault_in([wake()], []) == :missing(0x29)
  expect fault_in([wake(), on(), wake()], []) == :repeated(0x11, 0, 2)
  expect fault_in([wake(), on(), on()], []) == :repeated(0x29, 1, 2)
  expect fault_in([on(), wake()], []) == :display_on_too_early(0)
}

test "data doesn't disguise a sleep-out, and a delay isn't one" {
  expect fault_in([wake(), command("again", 0x11, [0]), on()], []) == :repeated(0x11, 0, 1)
  expect fault_in([delay("wait", 0x11), on()], []) == :missing(0x11)
}

test "a required delay is the very next step, and is long enough by itself" {
  expect fault_in([wake(), delay("wait", 120), on()], timing()) is none
  expect fault_in([wake(), delay("wait", 119), on()], timing()) == :delay_too_short(1, 120)
  expect fault_in([wake(), on(), delay("wait", 120)], timing()) == :delay_missing(0, 120)
  halves = [wake(), delay("half", 60), delay("rest", 60), on()]
  expect fault_in(halves, timing()) == :delay_too_short(1, 120)
}

test "each use of a command needs its delay, even as the last step" {
  expect fault_in([command("first_reset", 0x01)] + base(), timing()) == :delay_missing(0, 5)
  expect fault_in(base()[..2] + [command("again", 0x01)] + base()[2..], timing())
    == :delay_missing(2, 5)
  write = command("write", 0xB0)
  after_writes = [RequiredDelay { after_code: 0xB0, min_ms: 5 }]
  expect fault_in([write, delay("wait", 5), wake(), on(), write], after_writes)
    == :delay_missing(4, 5)
}

test "the longest of a command's rows counts, wherever it's listed" {
  longer = [RequiredDelay { after_code: 0x11, min_ms: 150 }]
  expect fault_in(base(), timing() + longer) == :delay_too_short(4, 150)
  expect fault_in(base(), longer + timing()) == :delay_too_short(4, 150)
}

test "JSON that breaks a rule can't be read as a checked sequence" {
  checked = check(base(), none, timing(), before: [])
  text = json.encode(checked)
  expect json.decode<Checked>(text).steps == base()
  expect json.try_decode<Checked>(text.replace(`"ms":120`, `"ms":119`)) is none
  expect json.try_decode<Checked>(text.replace(`"code":41`, `"code":40`)) is none
}
