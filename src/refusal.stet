// Why a base or a patch was refused, in an engineer's terms.
import ./patch { EditError }
import ./sequence { Byte, Fault, Name, Step, is_sent_at }

pub type Rule =
  | no_sleep_out
  | no_display_on
  | second_sleep_out
  | second_display_on
  | display_on_before_sleep_out
  | delay_missing
  | delay_too_short
  | unknown_step
  | name_taken

// `step` is none only if a base lacks sleep-out or display-on, so that there's no step to name.
pub data Refusal { rule: Rule, step: Name?, message: Text }

pub fn of_edit(error: EditError) -> Refusal {
  match error {
    :unknown_step(name) => Refusal {
      rule: :unknown_step,
      step: name,
      message: "no step is named {name}",
    }
    :name_taken(name) => Refusal {
      rule: :name_taken,
      step: name,
      message: "two steps would be named {name}",
    }
  }
}

// `steps` is the sequence that has the fault, and `before` is what it was until the patch.
pub fn of_fault(fault: Fault, steps: [Step], before: [Step]) -> Refusal {
  claim if result.step is some(name) { is_blamed(name, fault, steps, before) }
  claim if fault is not :missing(_) { result.step is not none }
  claim if fault is :missing(code) and sequence.is_sent_once(before, code) {
    result.step is not none
  }

  match fault {
    :missing(code) => {
      rule: Rule = if code == sequence.sleep_out { :no_sleep_out } else { :no_display_on }
      lost = before.first_where(step => step.sends(code))
        else return Refusal { rule, step: none, message: "there's no {title(code)}" }
      Refusal { rule, step: lost.name(), message: "{lost.name()} was the only {title(code)}" }
    }
    :repeated(code, at, again) => {
      (first, second) = (steps[at].name(), steps[again].name())
      was_there = before.any(step => step.sends(code) and step.name() == second)
      Refusal {
        rule: if code == sequence.sleep_out { :second_sleep_out } else { :second_display_on },
        step: if was_there { first } else { second },
        message: "{first} and {second} are both a {title(code)}",
      }
    }
    :display_on_too_early(at) => Refusal {
      rule: :display_on_before_sleep_out,
      step: steps[at].name(),
      message: "{steps[at].name()} turns the display on before sleep-out",
    }
    :delay_missing(at, min_ms) => Refusal {
      rule: :delay_missing,
      step: steps[at].name(),
      message: "{steps[at].name()} needs a delay of at least {min_ms} ms right after it",
    }
    :delay_too_short(at, min_ms) => Refusal {
      rule: :delay_too_short,
      step: steps[at].name(),
      message: "{steps[at].name()} has to wait at least {min_ms} ms after {steps[at - 1].name()}",
    }
  }
}

// Whether the step with this name is one that the fault is about.
pub spec fn is_blamed(name: Str, fault: Fault, steps: [Step], before: [Step]) -> Bool {
  match fault {
    :missing(code) => any at in 0..before.size {
      is_sent_at(before, at, code) and is_named(before, at, name)
    }
    :repeated(_, at, again) => is_named(steps, at, name) or is_named(steps, again, name)
    :display_on_too_early(at) | :delay_missing(at, _) | :delay_too_short(at, _) =>
      is_named(steps, at, name)
  }
}

spec fn is_named(steps: [Step], at: Int, name: Str) -> Bool {
  0 <= at < steps.size and steps[at].name() == name
}

fn title(code: Byte) -> Str {
  if code == sequence.sleep_out { "sleep-out" } else { "display-on" }
}
