import json
import ./refusal { Rule }
import ./samples {
  after, base, before, command, delay, ili, ili_select, removing, replacing, timing, to_page,
}

fn model() -> Checked { revision.check_base(base(), none, timing()) }
fn paged_model() -> Checked { revision.check_base(ili(), ili_select(), timing()) }

fn patches_of(history: [List<Edit>], author: Str = "ann") -> Patches {
  var patches = Patches()
  for done, edits in history {
    patches[done + 1] = Patch { edits: json.AsText(edits), note: "note {done + 1}", author }
  }

  patches
}

fn refusal_of(onto: Checked, history: [List<Edit>]) -> (Int, Rule, Text)? {
  _ = make(onto, patches_of(history), "bo") catch Unsuited(refused) {
    return (refused.revision, refused.why.rule, refused.why.step else "")
  }

  none
}

fn waiting(ms: sequence.Milliseconds) -> List<Edit> {
  [replacing("wake_wait", delay("wake_wait", ms))]
}

fn napping() -> List<Edit> { [before("display_on", command("nap", 0x10))] }

test "copies have the originals' revisions, edits and notes, and a new author" {
  history = [waiting(200), [removing("gamma")], waiting(150)]
  expect make(model(), patches_of(history), "bo").patches == patches_of(history, "bo")
  expect make(model(), Patches(), "bo").patches.is_empty()
}

test "the first patch that doesn't suit the model is named, even if a later one makes up for it" {
  expect refusal_of(model(), [waiting(150), [removing("vcom")], waiting(20)])
    == (2, :unknown_step, "vcom")
  expect refusal_of(model(), [[after("reset_wait", delay("gamma", 1))]])
    == (1, :name_taken, "gamma")
  expect refusal_of(model(), [waiting(119), waiting(120)]) == (1, :delay_too_short, "wake_wait")
}

test "a copied patch can't move a write, whether the base or an earlier patch put it there" {
  expect refusal_of(paged_model(), [[removing("to_power")]]) == (1, :page_changed, "vcom")
  renamed = [replacing("vcom", command("vgh", 83))]
  expect refusal_of(paged_model(), [renamed, [removing("to_power")], [removing("vgh")]])
    == (2, :page_changed, "vgh")

  // Only the revision just before counts.
  expect refusal_of(paged_model(), [[removing("vcom")], [after("gip_29", command("vcom", 83))]])
    is none
}

test "a copy may leave the panel dark until its last patch, but can't break another rule" {
  expect refusal_of(model(), [napping(), waiting(150), [removing("nap")]]) is none
  expect refusal_of(model(), [napping(), waiting(150)]) == (2, :sleep_in_after_sleep_out, "nap")

  mending: List<Edit> = [removing("nap")]
  expect refusal_of(model(), [napping() + waiting(20), mending + waiting(120)])
    == (1, :sleep_in_after_sleep_out, "nap")
  expect refusal_of(paged_model(), [napping() + [removing("to_power")], mending])
    == (1, :page_changed, "vcom")
  away = napping() + [after("display_on", to_page("to_4", 4))]
  expect refusal_of(paged_model(), [away, mending + [removing("to_4")]])
    == (1, :sleep_in_after_sleep_out, "nap")
}

test "a copy is within the limits at every revision" {
  expect make(model(), patches_of(List.filled(100, waiting(150))), "bo").patches.size == 100
  expect make(
    model(),
    patches_of(List.filled(101, waiting(150))),
    "bo",
  ) fails OverLimit.too_many_patches

  filler = List.filled_by(2_000 - base().size, n => before("reset", delay("wait {n}", 1)))
  expect refusal_of(model(), [filler]) is none
  there_and_back = [filler, [before("reset", delay("one more", 1))], [removing("one more")]]
  expect make(model(), patches_of(there_and_back), "bo") fails OverLimit.too_many_steps
}

test "patches that skip a revision aren't copied" {
  var patches = patches_of([waiting(130), waiting(140), waiting(150)])
  _ = patches.swap_remove(2)
  expect make(model(), patches, "bo") fails Damaged {}
}
