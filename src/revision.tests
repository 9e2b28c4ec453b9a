import ./plain
import ./refusal { Rule }
import ./samples {
  after, base, before, checked_base, codes, command, delay, ili, ili_select, removing, replacing,
  timing, to_page,
}
import ./sequence { Name }

fn patch_of(edits: List<Edit>) -> Patch {
  Patch { edits: json.AsText(edits), note: "", author: "ann" }
}

// Tries a patch on a new batch.
fn refusal_of(edits: List<Edit>) -> (Rule, Text)? {
  var patches = Patches()
  accept(checked_base(), edit patches, patch_of(edits)) catch Refusal(refused) {
    expect patches.is_empty()
    return (refused.rule, refused.step else "")
  }

  none
}

test "a base has to pass the checks" {
  expect check_base(base(), none, timing()).steps == base()
  expect check_base(base()[..5], none, timing()) fails Refusal {
    rule: :no_display_on,
    step: none,
    ..,
  }

  expect check_base(base() + [command("again", 0x29)], none, timing()) fails Refusal {
    rule: :second_display_on,
    step: some("again"),
    message: "display_on and again are both a display-on",
  }
}

test "a base needs no timing rows, and no steps but sleep-out and display-on" {
  bare = [command("sleep_out", 0x11), command("display_on", 0x29)]
  expect check_base(bare, none, []).steps == bare
}

test "a base can't have two steps with one name" {
  expect check_base(base() + [delay("gamma", 1)], none, timing()) fails Refusal {
    rule: :name_taken,
    step: some("gamma"),
    ..,
  }
}

test "patches apply in the order that they were accepted" {
  var patches = Patches()
  expect merge(checked_base(), patches).steps == base()

  accept(checked_base(), edit patches, patch_of([replacing("wake_wait", delay("wake_wait", 200))]))
  accept(checked_base(), edit patches, patch_of([
    after("wake_wait", command("tearing", 0x35, [0])),
  ]))
  accept(checked_base(), edit patches, patch_of([replacing("wake_wait", delay("wake_wait", 150))]))
  changed = [delay("wake_wait", 150), command("tearing", 0x35, [0])]
  expect merge(checked_base(), patches).steps == base()[..4] + changed + base()[5..]
}

test "a refusal names the step that the patch broke" {
  expect refusal_of([removing("sleep_out")]) == (:no_sleep_out, "sleep_out")
  expect refusal_of([replacing("display_on", command("off", 0x28))])
    == (:no_display_on, "display_on")
  expect refusal_of([replacing("wake_wait", delay("wake_wait", 119))])
    == (:delay_too_short, "wake_wait")
  expect refusal_of([removing("wake_wait")]) == (:delay_missing, "sleep_out")
  expect refusal_of([after("reset", command("tearing", 0x35))]) == (:delay_missing, "reset")
  expect refusal_of([removing("gama")]) == (:unknown_step, "gama")
  expect refusal_of([after("gamma", delay("gamma", 1))]) == (:name_taken, "gamma")
  early = [removing("display_on"), before("gamma", command("display_on", 0x29))]
  expect refusal_of(early) == (:display_on_before_sleep_out, "display_on")
}

test "of two sleep-outs or display-ons, the refusal names the patch's" {
  target = each("reset", "display_on")
  expect refusal_of([before(target, command("extra", 0x11))]) == (:second_sleep_out, "extra")
  expect refusal_of([after(target, command("extra", 0x29))]) == (:second_display_on, "extra")
}

test "the extra sleep-out is the patch's, even if it has an old step's name or there are several" {
  expect refusal_of([replacing("gamma", command("gamma", 0x11))]) == (:second_sleep_out, "gamma")
  two_more = [before("reset", command("first", 0x11)), before("reset", command("second", 0x11))]
  expect refusal_of(two_more) == (:second_sleep_out, "second")
  expect refusal_of([removing("sleep_out")] + two_more) == (:second_sleep_out, "second")
}

test "only the sequence after a patch's last edit has to pass" {
  expect refusal_of([removing("wake_wait"), after("sleep_out", delay("settle", 120))]) is none
}

test "any two commands, put anywhere, are judged as the plain version judges them" {
  edits: List<Edit> = [
    after(base()[each(0..6)].name(), command("first", codes[each(0..6)])),
    after(base()[each(0..6)].name(), command("second", codes[each(0..6)])),
  ]
  panel = plain.Panel { name: "TFT-240", steps: base(), timing: timing() }
  var batch = plain.Batch { name: "week 1", panel, steps: base() }
  allowed = batch.post(edits)
  if refusal_of(edits) is some((rule, step)) {
    expect allowed.has(plain.Refused { error: rule.name, step })
  } else {
    expect allowed.is_empty()
  }
}

// The ILI with another number for its standard page, and a row of each kind.
fn paged_panel() -> plain.Panel {
  steps = ili()[..8] + [to_page("to_standard", 7)] + ili()[9..]
  rows = [
    RequiredDelay { after_code: 0x28, page: 3, min_ms: 120 },
    RequiredDelay { after_code: 0xB0, page: 7, min_ms: 5 },
    RequiredDelay { after_code: 0x10, page: 0, min_ms: 5 },
  ]
  select = PageSelect { ..ili_select(), standard: 7 }
  plain.Panel { name: "ILI", steps, timing: timing() + rows, page_select: select }
}

// Posts a patch to both versions of a batch.
fn compare(edit batch: plain.Batch, edit patches: Patches, edits: List<Edit>) {
  paged = check_base(batch.panel.steps, batch.panel.page_select, batch.panel.timing)
  allowed = batch.post(edits)
  accept(paged, edit patches, patch_of(edits)) catch Refusal(refused) {
    expect allowed.has(plain.Refused { error: refused.rule.name, step: refused.step else "" })
  }

  expect patches.size == batch.history.size and merge(paged, patches).steps == batch.steps
}

fn paged_step(name: Name, kind: Int) -> Step {
  if kind < 6 { return command(name, codes[kind]) }
  if kind < 10 { return to_page(name, [0, 1, 3, 7][kind - 6]) }
  [command(name, 255, [152, 129]), delay(name, 5), delay(name, 120)][kind - 10]
}

test "any step on a visit to any page, from anywhere, is judged as the plain version judges it" {
  panel = paged_panel()
  target = panel.steps[each(0..12)].name()
  for away in 6..10 {
    for kind in 0..13 {
      for back in 6..13 {
        var batch = plain.Batch { name: "week 1", panel, steps: panel.steps }, patches = Patches()
        compare(edit batch, edit patches, [
          after(target, paged_step("away", away)),
          after("away", paged_step("visit", kind)),
          after("visit", paged_step("back", back)),
        ])
      }
    }
  }
}

// Places count round the sequence as it is before the patch, so a drawn edit has a real target.
type PagedOp = replace | rename | insert | remove | move(to: u8)
type StepKind = Int where 0 <= it < 13
data PagedEdit { op: PagedOp, place: u8, kind: StepKind }
type PagedPatch = List<PagedEdit> where 1 <= it.size <= 3
type PagedPatches = List<PagedPatch> where it.size <= 60

test "drawn patches to a paged model are judged as the plain version does" (drawn: PagedPatches) {
  panel = paged_panel()
  var batch = plain.Batch { name: "week 1", panel, steps: panel.steps }, patches = Patches()
  for number, changes in drawn {
    var edits = List<Edit>()
    for at, change in changes {
      step = batch.steps[change.place % batch.steps.size]
      new = paged_step("new {number}.{at}", change.kind)
      match change.op {
        :replace => edits.push(replacing(step.name(), paged_step(step.name(), change.kind)))
        :rename => edits.push(replacing(step.name(), new))
        :insert => edits.push(before(step.name(), new))
        :remove => edits.push(removing(step.name()))
        :move(to) => edits.extend([
          removing(step.name()),
          after(batch.steps[to % batch.steps.size].name(), step),
        ])
      }
    }

    compare(edit batch, edit patches, edits)
  }
}

test "a batch takes patches up to its limit" {
  var patches = Patches()
  same = patch_of([replacing("gamma", command("gamma", 0xE0))])
  for _ in 0..100 { accept(checked_base(), edit patches, same) }
  expect accept(checked_base(), edit patches, same) fails OverLimit.too_many_patches
}

test "a sequence grows up to its limit" {
  var patches = Patches()
  filler = List.filled_by(2_000 - base().size, n => before("reset", delay("wait {n}", 1)))
  accept(checked_base(), edit patches, patch_of(filler))
  one_more = patch_of([before("reset", delay("one more", 1))])
  expect accept(checked_base(), edit patches, one_more) fails OverLimit.too_many_steps
}

test "patches that were tampered with aren't merged" {
  harmless = patch_of([removing("gamma")])
  expect merge(checked_base(), Map.of_pairs([(2, harmless)])) fails Damaged {}
  expect merge(checked_base(), Map.of_pairs([(1, harmless), (2, harmless)])) fails Damaged {}
  expect merge(
    checked_base(),
    Map.of_pairs([(1, patch_of([removing("wake_wait")]))]),
  ) fails Damaged {}
}
