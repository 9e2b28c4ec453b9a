// Decides whether a base or a patch is accepted.
import ./refusal
import ./sequence { Checked, Fault, RequiredDelay, Step }

pub fn check_base(steps: [Step], timing: [RequiredDelay]) -> Checked {
  claim if succeeds { result.steps == steps and result.timing == timing }

  var names = Set<Text>()
  for step in steps {
    if names.has(step.name()) { fail refusal.of_edit(:name_taken(step.name())) }
    names.add(step.name())
  }

  sequence.check(steps, timing) catch fault { fail refusal.of_fault(fault, steps, before: []) }
}
