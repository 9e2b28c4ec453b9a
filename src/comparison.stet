// Compares a copy with its source, the batch that it's copied from. Patches can pass every check on
// a revised base, and still do something there that their author never saw.
import ./patch { Edit, position_of }
import ./refusal { Refusal }
import ./revision { Patches }
import ./sequence { Byte, Step }
import ./vendor_pages { PageSelect, is_standard_at, is_write_at, page_at, pages_of, standard_page }

// A batch's base and `page_select`, and the steps of its last revision.
pub data Side { base: [Step], select: PageSelect?, steps: [Step] }
pub data Sides { copied: Side, source: Side }

// ## The rules
// These follow README.md's rules for a revised model, and share no code with the checks below.

// Whether the edit inserts a step of this name, or gives one as a replacement.
spec fn gives(change: Edit, name: Str) -> Bool {
  change is :replace(new) | :insert_before(new) | :insert_after(new) and new.step.name() == name
}

spec fn is_given(patches: Patches, name: Str) -> Bool {
  any _, given in patches {
    any change in given.edits.value { gives(change, name) }
  }
}

// This is none on the standard page, whatever its number.
spec fn vendor_page_at(steps: [Step], select: PageSelect?, at: Int) -> Byte? {
  if is_standard_at(steps, select, at) { none } else { page_at(steps, select, at) }
}

// Whether the copy's step at `at` is a patch's, is a write in both models, and is on another page
// in the source. If a base that was stored by hand repeats a name, only the first can be a patch's.
spec fn has_strayed(copied: Side, source: Side, patches: Patches, at: Int) -> Bool {
  is_write_at(copied.steps, copied.select, at)
    and is_write_at(copied.steps, source.select, at)
    and is_given(patches, copied.steps[at].name())
    and position_of(copied.steps, copied.steps[at].name()) == at
    and position_of(source.steps, copied.steps[at].name()) is some(was)
    and vendor_page_at(copied.steps, copied.select, at)
      != vendor_page_at(source.steps, source.select, was)
}

// None of the copy's first `count` steps has strayed.
spec fn keeps_writes(copied: Side, source: Side, patches: Patches, count: Int) -> Bool {
  every at in 0..count { not has_strayed(copied, source, patches, at) }
}

spec fn names_first_stray(why: Refusal, copied: Side, source: Side, patches: Patches) -> Bool {
  why.rule is :page_changed and any at in 0..copied.steps.size {
    why.step == copied.steps[at].name()
      and has_strayed(copied, source, patches, at)
      and keeps_writes(copied, source, patches, at)
  }
}

// Whether `step` is one that a revised base changed: the source's has another under its name.
spec fn is_revised(step: Step, source_base: [Step]) -> Bool {
  (any was in source_base { was.name() == step.name() })
    and every was in source_base { was != step }
}

// The copy has each step that was revised, among the first `count` of its base.
spec fn keeps_revised(copied: [Step], base: [Step], source_base: [Step], count: Int) -> Bool {
  every at in 0..min(count, base.size) {
    if is_revised(base[at], source_base) { copied.has(base[at]) }
  }
}

spec fn names_first_undone(
  why: Refusal,
  copied: [Step],
  base: [Step],
  source_base: [Step],
) -> Bool {
  why.rule is :base_differs and any at in 0..base.size {
    why.step == base[at].name()
      and is_revised(base[at], source_base)
      and not copied.has(base[at])
      and keeps_revised(copied, base, source_base, at)
  }
}

pub spec fn agree(sides: Sides, patches: Patches) -> Bool {
  Sides { copied, source } = sides
  keeps_writes(copied, source, patches, copied.steps.size)
    and keeps_revised(copied.steps, copied.base, source.base, copied.base.size)
}

// Whether the sides really disagree by the refusal's rule, at the step that it names.
pub spec fn explains_mismatch(why: Refusal, sides: Sides, patches: Patches) -> Bool {
  Sides { copied, source } = sides
  if keeps_writes(copied, source, patches, copied.steps.size) {
    names_first_undone(why, copied.steps, copied.base, source.base)
  } else {
    names_first_stray(why, copied, source, patches)
  }
}

// ## The checks

pub fn find_mismatch(sides: Sides, patches: Patches) -> Refusal? {
  claim (result is none) == agree(sides, patches)
  claim if result is some(why) { explains_mismatch(why, sides, patches) }

  Sides { copied, source } = sides
  find_stray(copied, source, patches) else find_undone(copied.steps, copied.base, source.base)
}

fn find_stray(copied: Side, source: Side, patches: Patches) -> Refusal? {
  claim (result is none) == keeps_writes(copied, source, patches, copied.steps.size)
  claim if result is some(why) { names_first_stray(why, copied, source, patches) }

  given = given_names(patches)
  (pages, source_pages) = (copied.vendor_pages(), source.vendor_pages())
  for at, step in copied.steps {
    invariant keeps_writes(copied, source, patches, at)

    :command(write) = step else continue
    if copied.select?.code == write.code or source.select?.code == write.code { continue }
    if not given.has(write.name) or patch.find(copied.steps, write.name) != at { continue }
    was = patch.find(source.steps, write.name) else continue
    (from, to) = (source_pages[was], pages[at])
    if from != to {
      message = "{write.name} would move from {title(from)} to {title(to)}"
      return Refusal { rule: :page_changed, step: write.name, message }
    }
  }

  none
}

fn given_names(patches: Patches) -> Set<Text> {
  claim every name: Text { result.has(name) == is_given(patches, name) }

  var names = Set<Text>()
  for _, given in patches {
    invariant every number, done in patches {
      _rest.has(number) or has_names(names, done.edits.value)
    }

    spec earlier = names
    for at, change in given.edits.value {
      invariant every name in names { is_given(patches, name) }
      invariant names.has_all(earlier) and has_names(names, given.edits.value[..at])

      if change is :replace(new) | :insert_before(new) | :insert_after(new) {
        names.add(new.step.name())
      }
    }
  }

  names
}

spec fn has_names(names: Set<Text>, edits: [Edit]) -> Bool {
  every change in edits {
    every name: Text {
      if gives(change, name) { names.has(name) }
    }
  }
}

// Returns the page that each step is sent on, or none for the standard one.
fn Side.vendor_pages(self) -> List<Byte?> {
  claim result.size == @steps.size
  claim every at in 0..@steps.size { result[at] == vendor_page_at(@steps, @select, at) }

  pages_of(@steps, @select).map(page => if page == standard_page(@select) { none } else { page })
}

fn title(vendor_page: Byte?) -> Text {
  if vendor_page is some(page) { "page {page}" } else { "the standard page" }
}

fn find_undone(copied: [Step], base: [Step], source_base: [Step]) -> Refusal? {
  claim (result is none) == keeps_revised(copied, base, source_base, base.size)
  claim if result is some(why) { names_first_undone(why, copied, base, source_base) }

  lost = try base.first_where(step => {
    not copied.has(step)
      and not source_base.has(step)
      and patch.find(source_base, step.name()) is not none
  })

  message = "the two bases differ in {lost.name()}, and the patches would change or remove it"
  Refusal { rule: :base_differs, step: lost.name(), message }
}
