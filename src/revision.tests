import ./plain
import ./refusal { Rule }
import ./samples { after, base, before, codes, command, delay, removing, replacing, timing }

fn model() -> Checked { check_base(base(), none, timing()) }

fn patch_of(edits: List<Edit>) -> Patch {
  Patch { edits: json.AsText(edits), note: "", author: "ann" }
}

// Tries a patch on a new batch.
fn refusal_of(edits: List<Edit>) -> (Rule, Text)? {
  var patches = Patches()
  accept(model(), edit patches, patch_of(edits)) catch Refusal(refused) {
    expect patches.is_empty()
    return (refused.rule, refused.step else "")
  }

  none
}

test "a base has to pass the checks" {
  expect check_base(base(), none, timing()).steps == base()
  expect check_base(base()[..5], none, timing()) fails Refusal {
    rule: :no_display_on,
    step: none,
    ..,
  }

  expect check_base(base() + [command("again", 0x29)], none, timing()) fails Refusal {
    rule: :second_display_on,
    step: some("again"),
    message: "display_on and again are both a display-on",
  }
}

test "a base needs no timing rows, and no steps but sleep-out and display-on" {
  bare = [command("sleep_out", 0x11), command("display_on", 0x29)]
  expect check_base(bare, none, []).steps == bare
}

test "a base can't have two steps with one name" {
  expect check_base(base() + [delay("gamma", 1)], none, timing()) fails Refusal {
    rule: :name_taken,
    step: some("gamma"),
    ..,
  }
}

test "patches apply in the order that they were accepted" {
  var patches = Patches()
  expect merge(model(), patches).steps == base()

  accept(model(), edit patches, patch_of([replacing("wake_wait", delay("wake_wait", 200))]))
  accept(model(), edit patches, patch_of([after("wake_wait", command("tearing", 0x35, [0]))]))
  accept(model(), edit patches, patch_of([replacing("wake_wait", delay("wake_wait", 150))]))
  changed = [delay("wake_wait", 150), command("tearing", 0x35, [0])]
  expect merge(model(), patches).steps == base()[..4] + changed + base()[5..]
}

test "a refusal names the step that the patch broke" {
  expect refusal_of([removing("sleep_out")]) == (:no_sleep_out, "sleep_out")
  expect refusal_of([replacing("display_on", command("off", 0x28))])
    == (:no_display_on, "display_on")
  expect refusal_of([replacing("wake_wait", delay("wake_wait", 119))])
    == (:delay_too_short, "wake_wait")
  expect refusal_of([removing("wake_wait")]) == (:delay_missing, "sleep_out")
  expect refusal_of([after("reset", command("tearing", 0x35))]) == (:delay_missing, "reset")
  expect refusal_of([removing("gama")]) == (:unknown_step, "gama")
  expect refusal_of([after("gamma", delay("gamma", 1))]) == (:name_taken, "gamma")
  early = [removing("display_on"), before("gamma", command("display_on", 0x29))]
  expect refusal_of(early) == (:display_on_before_sleep_out, "display_on")
}

test "of two sleep-outs or display-ons, the refusal names the patch's" {
  target = each("reset", "display_on")
  expect refusal_of([before(target, command("extra", 0x11))]) == (:second_sleep_out, "extra")
  expect refusal_of([after(target, command("extra", 0x29))]) == (:second_display_on, "extra")
}

test "the extra sleep-out is the patch's, even if it has an old step's name or there are several" {
  expect refusal_of([replacing("gamma", command("gamma", 0x11))]) == (:second_sleep_out, "gamma")
  two_more = [before("reset", command("first", 0x11)), before("reset", command("second", 0x11))]
  expect refusal_of(two_more) == (:second_sleep_out, "second")
  expect refusal_of([removing("sleep_out")] + two_more) == (:second_sleep_out, "second")
}

test "only the sequence after a patch's last edit has to pass" {
  expect refusal_of([removing("wake_wait"), after("sleep_out", delay("settle", 120))]) is none
}

test "any two commands, put anywhere, are judged as the plain version judges them" {
  edits: List<Edit> = [
    after(base()[each(0..6)].name(), command("first", codes[each(0..6)])),
    after(base()[each(0..6)].name(), command("second", codes[each(0..6)])),
  ]
  panel = plain.Panel { name: "TFT-240", steps: base(), timing: timing() }
  var batch = plain.Batch { name: "week 1", panel, steps: base() }
  allowed = batch.post(edits)
  if refusal_of(edits) is some((rule, step)) {
    expect allowed.has(plain.Refused { error: rule.name, step })
  } else {
    expect allowed.is_empty()
  }
}

test "a batch takes patches up to its limit" {
  var patches = Patches()
  same = patch_of([replacing("gamma", command("gamma", 0xE0))])
  for _ in 0..100 { accept(model(), edit patches, same) }
  expect accept(model(), edit patches, same) fails OverLimit.too_many_patches
}

test "a sequence grows up to its limit" {
  var patches = Patches()
  filler = List.filled_by(2_000 - base().size, n => before("reset", delay("wait {n}", 1)))
  accept(model(), edit patches, patch_of(filler))
  one_more = patch_of([before("reset", delay("one more", 1))])
  expect accept(model(), edit patches, one_more) fails OverLimit.too_many_steps
}

test "patches that were tampered with aren't merged" {
  harmless = patch_of([removing("gamma")])
  expect merge(model(), Map.of_pairs([(2, harmless)])) fails Damaged {}
  expect merge(model(), Map.of_pairs([(1, harmless), (2, harmless)])) fails Damaged {}
  expect merge(model(), Map.of_pairs([(1, patch_of([removing("wake_wait")]))])) fails Damaged {}
}
