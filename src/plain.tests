// A slow, obvious version of a batch, written from SPEC.md and README.md. The tests compare the
// server with it, so it mustn't call any of the server's functions.
import ./patch { Edit }
import ./sequence { Name, Step }
import ./timing_table { RequiredDelay }
import ./vendor_pages { PageSelect }

pub data Panel {
  name: Text,
  steps: List<Step>,
  timing: List<RequiredDelay>,
  page_select: PageSelect? = none,
}

pub data Batch {
  name: Text,
  panel: Panel,
  steps: List<Step>,
  history: List<List<Edit>> = [],
  from_batch: Int? = none,
}

pub data Refused { error: Text, step: Text }

// Returns the refusals that the server may choose from. If there are none, the patch is applied.
pub fn Batch.post(edit self, edits: List<Edit>, may_be_dark: Bool = false) -> List<Refused> {
  var steps = @steps
  for change in edits {
    steps = edited(steps, change) catch refused { return [refused] }
  }

  var faults = @panel.select_faults(steps)
  if faults.is_empty() { faults = @panel.move_faults(steps, @steps) }
  if faults.is_empty() { faults = @panel.order_faults(steps, @steps) }
  if faults.is_empty() and not may_be_dark { faults = @panel.dark_faults(steps) }
  if faults.is_empty() { faults = @panel.ending_faults(steps) }
  if faults.is_empty() { faults = @panel.timing_faults(steps) }
  if faults.is_empty() {
    @steps = steps
    @history.push(edits)
  }

  faults
}

// Posts each of another batch's patches to this new one. If it returns refusals, there's no batch.
pub fn Batch.copy_from(edit self, original: Batch) -> List<Refused> {
  for at, edits in original.history {
    faults = @post(edits)
    if faults.is_empty() { continue }
    is_last = at == original.history.size - 1
    if is_last or not @post(edits, may_be_dark: true).is_empty() { return faults }
  }

  strays = @stray_faults(original)
  if strays.is_empty() { @undoing_faults(original) } else { strays }
}

// Only the earliest may be given.
fn Batch.stray_faults(self, original: Batch) -> List<Refused> {
  for at, step in @steps {
    if step is :delay(_) or @panel.is_select(step) or original.panel.is_select(step) { continue }
    if not @history.any(edits => edits.any(change => step_in(change) == step)) { continue }
    was = original.steps.find(step) else panic("both batches have each of the patches' steps")
    if @panel.vendor_page_after(@steps[..at])
        != original.panel.vendor_page_after(original.steps[..was]) {
      return [Refused { error: "page_changed", step: name_of(step) }]
    }
  }

  []
}

// Only the earliest may be given.
fn Batch.undoing_faults(self, original: Batch) -> List<Refused> {
  for step in @panel.steps {
    for was in original.panel.steps {
      if name_of(was) == name_of(step) and was != step and not @steps.has(step) {
        return [Refused { error: "base_differs", step: name_of(step) }]
      }
    }
  }

  []
}

fn step_in(change: Edit) -> Step? {
  match change {
    :replace(new) | :insert_before(new) | :insert_after(new) => new.step
    :remove(_) => none
  }
}

pub type Answer = served(List<Step>) | held(Refused) | damaged

// What a batch's stations get if `change` was stored without being checked.
pub fn Panel.answer_with(self, change: Edit) -> Answer {
  steps = edited(@steps, change) catch _ { return :damaged }
  if not @select_faults(steps).is_empty() { return :damaged }
  if not (@order_faults(steps, @steps) + @ending_faults(steps) + @timing_faults(steps)).is_empty() {
    return :damaged
  }

  if @dark_faults(steps).first() is some(fault) { :held(fault) } else { :served(steps) }
}

fn edited(steps: [Step], change: Edit) -> List<Step> {
  target = match change {
    :replace(new) | :insert_before(new) | :insert_after(new) => new.target
    :remove(gone) => gone.target
  }

  if not steps.map(step => name_of(step)).has(target) {
    fail Refused { error: "unknown_step", step: target }
  }

  var result = List<Step>()
  for step in steps {
    if name_of(step) != target {
      result.push(step)
      continue
    }

    match change {
      :replace(new) => result.push(new.step)
      :insert_before(new) => result.extend([new.step, step])
      :insert_after(new) => result.extend([step, new.step])
      :remove(_) => {}
    }
  }

  for step in result {
    if result.count(other => name_of(other) == name_of(step)) > 1 {
      fail Refused { error: "name_taken", step: name_of(step) }
    }
  }

  result
}

// Only the earliest may be given.
fn Panel.select_faults(self, steps: [Step]) -> List<Refused> {
  select = @page_select else return []
  for step in steps {
    if step is :command(sent) and sent.code == select.code {
      if sent.data.is_empty() or sent.data[..sent.data.size - 1] != select.prefix {
        return [Refused { error: "bad_page_select", step: sent.name }]
      }
    }
  }

  []
}

// Only the earliest may be given.
fn Panel.move_faults(self, steps: [Step], before: [Step]) -> List<Refused> {
  for at, step in steps {
    was = before.find_where(other => name_of(other) == name_of(step)) else continue
    if [step, before[was]].any(either => either is :delay(_) or @is_select(either)) { continue }
    if @page_after(steps[..at]) != @page_after(before[..was]) {
      return [Refused { error: "page_changed", step: name_of(step) }]
    }
  }

  []
}

fn Panel.ending_faults(self, steps: [Step]) -> List<Refused> {
  if @page_after(steps) == @page_after([]) { return [] }
  last = steps.last_where(step => @is_select(step)) else panic("only a select changes the page")
  [Refused { error: "ends_on_vendor_page", step: name_of(last) }]
}

fn Panel.order_faults(self, steps: [Step], before: [Step]) -> List<Refused> {
  var faults = List<Refused>()
  for (code, title) in [(0x11, "sleep_out"), (0x29, "display_on")] {
    senders = @senders(steps, code)
    original = @senders(before, code)[0]
    if senders.is_empty() { faults.push(Refused { error: "no_{title}", step: original }) }
    for sender in senders {
      kept = if senders.has(original) { original } else { senders[0] }
      if sender != kept {
        faults.push(Refused { error: "second_{title}", step: sender })
      }
    }
  }

  for at, step in steps {
    if @obeys(steps, at, 0x29) and @senders(steps[..at], 0x11).is_empty() {
      faults.push(Refused { error: "display_on_before_sleep_out", step: name_of(step) })
    }
  }

  faults
}

// Only the earliest may be given.
fn Panel.dark_faults(self, steps: [Step]) -> List<Refused> {
  for at, step in steps {
    for (code, earlier, error) in [
      (0x01, 0x11, "reset_after_sleep_out"),
      (0x10, 0x11, "sleep_in_after_sleep_out"),
      (0x28, 0x29, "display_off_after_display_on"),
    ] {
      if @obeys(steps, at, code) and not @senders(steps[..at], earlier).is_empty() {
        return [Refused { error, step: name_of(step) }]
      }
    }
  }

  []
}

fn Panel.timing_faults(self, steps: [Step]) -> List<Refused> {
  var faults = List<Refused>()
  for at, step in steps {
    for row in @timing {
      if code_of(step) != row.after_code { continue }
      page = row.page else @page_after([])
      if not @is_select(step) and @page_after(steps[..at]) != page { continue }
      if steps.get(at + 1) is some(:delay(wait)) {
        if wait.ms < row.min_ms {
          faults.push(Refused { error: "delay_too_short", step: wait.name })
        }
      } else {
        faults.push(Refused { error: "delay_missing", step: name_of(step) })
      }
    }
  }

  faults
}

fn Panel.senders(self, steps: [Step], code: Int) -> List<Name> {
  var names = List<Name>()
  for at, step in steps {
    if @obeys(steps, at, code) { names.push(name_of(step)) }
  }

  names
}

// Whether the controller takes the step at `at` for the MIPI command with this code.
fn Panel.obeys(self, steps: [Step], at: Int, code: Int) -> Bool {
  code_of(steps[at]) == code and @page_after(steps[..at]) == @page_after([])
}

// This is none for a panel without pages. The selects have to be good.
fn Panel.page_after(self, steps: [Step]) -> Int? {
  select = try @page_select
  some(:command(last)) = steps.last_where(step => @is_select(step)) else return select.standard
  last.data[select.prefix.size]
}

fn Panel.vendor_page_after(self, steps: [Step]) -> Int? {
  if @page_after(steps) == @page_after([]) { none } else { @page_after(steps) }
}

fn Panel.is_select(self, step: Step) -> Bool {
  @page_select is some(select) and code_of(step) == select.code
}

fn code_of(step: Step) -> Int? {
  if step is :command(command) { command.code } else { none }
}

fn name_of(step: Step) -> Name {
  match step {
    :command(command) => command.name
    :delay(delay) => delay.name
  }
}
