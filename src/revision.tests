import ./refusal { Refusal }
import ./samples { base, command, delay, timing }

test "a base has to pass the checks" {
  expect check_base(base(), timing()).steps == base()
  expect check_base(base()[..5], timing()) fails Refusal { rule: :no_display_on, step: none, .. }
  expect check_base(base() + [command("again", 0x29)], timing()) fails Refusal {
    rule: :second_display_on,
    step: some("again"),
    message: "display_on and again are both a display-on",
  }
}

test "a base can't have two steps with one name" {
  expect check_base(base() + [delay("gamma", 1)], timing()) fails Refusal {
    rule: :name_taken,
    step: some("gamma"),
    ..,
  }
}
