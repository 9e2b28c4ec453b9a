import json
import ./patch { Edit }
import ./plain
import ./refusal { Rule }
import ./samples {
  after, base, before, checked_base, command, delay, ili, ili_select, nap, removing, replacing,
  timing, to_page, waiting,
}
import ./sequence { Name }
import ./vendor_pages { PageSelect }

fn checked_ili() -> Checked { revision.check_base(ili(), ili_select(), timing()) }

fn patches_of(history: [List<Edit>], author: Str = "ann") -> Patches {
  var patches = Patches()
  for done, edits in history {
    patches[done + 1] = Patch { edits: json.AsText(edits), note: "note {done + 1}", author }
  }

  patches
}

// Copies these patches from one batch of a model to another.
fn copy_within(model: Checked, patches: Patches) -> Copies {
  make(model, Source { base: :sound(model), patches }, "bo")
}

fn refusal_of(model: Checked, history: [List<Edit>]) -> (Int, Rule, Text)? {
  _ = copy_within(model, patches_of(history)) catch Unsuited(refused) {
    return (refused.revision, refused.why.rule, refused.why.step else "")
  }

  none
}

fn napping() -> List<Edit> { [before("display_on", nap())] }

test "copies have the originals' revisions, edits and notes, and a new author" {
  history = [waiting(200), [removing("gamma")], waiting(150)]
  expect copy_within(checked_base(), patches_of(history)).patches == patches_of(history, "bo")
  expect copy_within(checked_base(), Patches()).patches.is_empty()
}

test "the first patch that doesn't suit the model is named, even if a later one makes up for it" {
  expect refusal_of(checked_base(), [waiting(150), [removing("vcom")], waiting(20)])
    == (2, :unknown_step, "vcom")
  expect refusal_of(checked_base(), [[after("reset_wait", delay("gamma", 1))]])
    == (1, :name_taken, "gamma")
  expect refusal_of(checked_base(), [waiting(119), waiting(120)])
    == (1, :delay_too_short, "wake_wait")
}

test "a copied patch can't move a write, whether the base or an earlier patch put it there" {
  expect refusal_of(checked_ili(), [[removing("to_power")]]) == (1, :page_changed, "vcom")
  renamed = [replacing("vcom", command("vgh", 83))]
  expect refusal_of(checked_ili(), [renamed, [removing("to_power")], [removing("vgh")]])
    == (2, :page_changed, "vgh")

  // Only the revision just before counts.
  expect refusal_of(checked_ili(), [[removing("vcom")], [after("gip_29", command("vcom", 83))]])
    is none
}

test "a copy may leave the panel dark until its last patch, but can't break another rule" {
  expect refusal_of(checked_base(), [napping(), waiting(150), [removing("nap")]]) is none
  expect refusal_of(checked_base(), [napping(), waiting(150)])
    == (2, :sleep_in_after_sleep_out, "nap")

  mending: List<Edit> = [removing("nap")]
  expect refusal_of(checked_base(), [napping() + waiting(20), mending + waiting(120)])
    == (1, :sleep_in_after_sleep_out, "nap")
  expect refusal_of(checked_ili(), [napping() + [removing("to_power")], mending])
    == (1, :page_changed, "vcom")
  away = napping() + [after("display_on", to_page("to_4", 4))]
  expect refusal_of(checked_ili(), [away, mending + [removing("to_4")]])
    == (1, :sleep_in_after_sleep_out, "nap")
}

test "a copy is within the limits at every revision" {
  expect copy_within(checked_base(), patches_of(List.filled(100, waiting(150)))).patches.size == 100
  expect copy_within(
    checked_base(),
    patches_of(List.filled(101, waiting(150))),
  ) fails OverLimit.too_many_patches

  filler = List.filled_by(2_000 - base().size, n => before("reset", delay("wait {n}", 1)))
  expect refusal_of(checked_base(), [filler]) is none
  there_and_back = [filler, [before("reset", delay("one more", 1))], [removing("one more")]]
  expect copy_within(checked_base(), patches_of(there_and_back)) fails OverLimit.too_many_steps
}

test "patches that skip a revision aren't copied" {
  var patches = patches_of([waiting(130), waiting(140), waiting(150)])
  _ = patches.swap_remove(2)
  expect copy_within(checked_base(), patches) fails Damaged {}
}

// ## Copies between drawn models

// With so few names, codes and pages, two models often differ just where a patch is.
type Label = a | b | c | d
type Page = Int where 0 <= it <= 2
type Content = write(is_high: Bool) | wait(is_long: Bool) | select(is_usual_code: Bool, page: Page)
type Paging = unpaged | paged(is_usual_code: Bool, standard: Page)
data DrawnModel { paging: Paging, contents: [Content; 3] }

fn select_code(is_usual: Bool) -> vendor_pages.SelectCode {
  if is_usual { 255 } else { 254 }
}

fn Content.named(self, name: Name) -> Step {
  match self {
    :write(is_high) => command(name, 83, [if is_high { 120 } else { 100 }])
    :wait(is_long) => delay(name, if is_long { 10 } else { 5 })
    :select(is_usual_code, page) => command(name, select_code(is_usual_code), [page])
  }
}

// Its steps are a, b and c, and then a way back to the standard page.
fn DrawnModel.to_panel(self) -> plain.Panel {
  page_select: PageSelect? = match @paging {
    :unpaged => none
    :paged(is_usual_code, standard) => PageSelect { code: select_code(is_usual_code), standard }
  }

  home = command("home", page_select?.code else 255, [page_select?.standard else 0])
  steps = List.filled_by(3, at => @contents[at].named(Label.all[at].name)) + [home] + base()[3..]
  plain.Panel { name: "drawn", steps, timing: [], page_select }
}

type DrawnEdit =
  | replace(Label, Content)
  | rename(Label, to: Label, content: Content)
  | insert(Label, is_after: Bool, content: Content)
  | insert_last(Label, Content)
  | remove(Label)

fn DrawnEdit.to_edit(self) -> Edit {
  match self {
    :replace(target, content) => replacing(target.name, content.named(target.name))
    :rename(target, to, content) => replacing(target.name, content.named(to.name))
    :insert(target, true, content) => after(target.name, content.named("d"))
    :insert(target, false, content) => before(target.name, content.named("d"))
    :insert_last(label, content) => before("home", content.named(label.name))
    :remove(target) => removing(target.name)
  }
}

fn new_batch(panel: plain.Panel) -> plain.Batch {
  plain.Batch { name: "week 1", panel, steps: panel.steps }
}

fn base_of(panel: plain.Panel) -> Checked {
  revision.check_base(panel.steps, panel.page_select, panel.timing)
}

// Posts each edit to a batch of `from`, and after each, copies that batch to `onto`.
fn compare_copies(from: plain.Panel, onto: plain.Panel, edits: [Edit]) {
  var source = new_batch(from)
  for change in edits {
    _ = source.post([change])
    var copied = new_batch(onto)
    allowed = copied.copy_from(source)
    stored = Source { base: :sound(base_of(from)), patches: patches_of(source.history) }
    _ = make(base_of(onto), stored, "bo") catch e {
      why = match e {
        Unsuited(refused) => refused.why
        Refusal(refused) => refused
        else => fail e
      }

      expect allowed.has(plain.Refused { error: why.rule.name, step: why.step else "" })
      continue
    }

    expect allowed.is_empty()
  }
}

type DrawnEdits = List<DrawnEdit> where it.size <= 8

test "a copy between any two models is judged as the plain version judges it" (
  models: [DrawnModel; 3],
  edits: DrawnEdits,
) {
  for from in models {
    for onto in models {
      compare_copies(from.to_panel(), onto.to_panel(), edits.map(change => change.to_edit()))
    }
  }
}
