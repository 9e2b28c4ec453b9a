// A slow, obvious version of a batch, written from SPEC.md and README.md. main.tests compares the
// server with it, so it mustn't call any of the server's functions.
import ./patch { Edit }
import ./sequence { Name, RequiredDelay, Step }

pub data Panel { name: Text, steps: List<Step>, timing: List<RequiredDelay> }
pub data Batch { name: Text, panel: Panel, steps: List<Step>, history: List<List<Edit>> = [] }
pub data Refused { error: Text, step: Text }

// Returns the refusals that the server may choose from. If there are none, the patch is applied.
pub fn Batch.post(edit self, edits: List<Edit>) -> List<Refused> {
  var steps = @steps
  for change in edits {
    steps = edited(steps, change) catch refused { return [refused] }
  }

  var faults = order_faults(steps, @steps)
  if faults.is_empty() { faults = dark_faults(steps) }
  if faults.is_empty() { faults = timing_faults(steps, @panel.timing) }
  if faults.is_empty() {
    @steps = steps
    @history.push(edits)
  }

  faults
}

pub type Answer = served(List<Step>) | held(Refused) | damaged

// What a batch's stations get if `change` was stored without being checked.
pub fn Panel.answer_with(self, change: Edit) -> Answer {
  steps = edited(@steps, change) catch _ { return :damaged }
  if not (order_faults(steps, @steps) + timing_faults(steps, @timing)).is_empty() {
    return :damaged
  }

  if dark_faults(steps).first() is some(fault) { :held(fault) } else { :served(steps) }
}

fn edited(steps: [Step], change: Edit) -> List<Step> {
  target = match change {
    :replace(new) | :insert_before(new) | :insert_after(new) => new.target
    :remove(gone) => gone.target
  }

  if not steps.map(step => name_of(step)).has(target) {
    fail Refused { error: "unknown_step", step: target }
  }

  var result = List<Step>()
  for step in steps {
    if name_of(step) != target {
      result.push(step)
      continue
    }

    match change {
      :replace(new) => result.push(new.step)
      :insert_before(new) => result.extend([new.step, step])
      :insert_after(new) => result.extend([step, new.step])
      :remove(_) => {}
    }
  }

  for step in result {
    if result.count(other => name_of(other) == name_of(step)) > 1 {
      fail Refused { error: "name_taken", step: name_of(step) }
    }
  }

  result
}

fn order_faults(steps: [Step], before: [Step]) -> List<Refused> {
  var faults = List<Refused>()
  for (code, title) in [(0x11, "sleep_out"), (0x29, "display_on")] {
    senders = senders_of(steps, code)
    original = senders_of(before, code)[0]
    if senders.is_empty() { faults.push(Refused { error: "no_{title}", step: original }) }
    for sender in senders {
      kept = if senders.has(original) { original } else { senders[0] }
      if sender != kept {
        faults.push(Refused { error: "second_{title}", step: sender })
      }
    }
  }

  for at, step in steps {
    if code_of(step) == 0x29 and senders_of(steps[..at], 0x11).is_empty() {
      faults.push(Refused { error: "display_on_before_sleep_out", step: name_of(step) })
    }
  }

  faults
}

// Only the earliest may be given.
fn dark_faults(steps: [Step]) -> List<Refused> {
  for at, step in steps {
    for (code, earlier, error) in [
      (0x01, 0x11, "reset_after_sleep_out"),
      (0x10, 0x11, "sleep_in_after_sleep_out"),
      (0x28, 0x29, "display_off_after_display_on"),
    ] {
      if code_of(step) == code and not senders_of(steps[..at], earlier).is_empty() {
        return [Refused { error, step: name_of(step) }]
      }
    }
  }

  []
}

fn timing_faults(steps: [Step], timing: [RequiredDelay]) -> List<Refused> {
  var faults = List<Refused>()
  for at, step in steps {
    for row in timing {
      if code_of(step) != row.after_code { continue }
      if steps.get(at + 1) is some(:delay(wait)) {
        if wait.ms < row.min_ms {
          faults.push(Refused { error: "delay_too_short", step: wait.name })
        }
      } else {
        faults.push(Refused { error: "delay_missing", step: name_of(step) })
      }
    }
  }

  faults
}

fn senders_of(steps: [Step], code: Int) -> List<Name> {
  steps.filter(step => code_of(step) == code).map(step => name_of(step))
}

fn code_of(step: Step) -> Int? {
  if step is :command(command) { command.code } else { none }
}

fn name_of(step: Step) -> Name {
  match step {
    :command(command) => command.name
    :delay(delay) => delay.name
  }
}
