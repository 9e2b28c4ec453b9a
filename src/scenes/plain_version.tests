// The server against the plain version in src/plain.tests.
import json
import server/scenarios { wait }
import /src/main { with_server }
import /src/patch { Edit }
import /src/samples {
  after, before, codes, command, delay, nap, new_gamma, removing, replacing, to_page, waiting,
}
import /src/sequence { Milliseconds, Name }
import ./helpers/api { add_station, assign, fetch, log_in, post_batch, post_model, refusal_in }
import ./helpers/by_hand { store_patch }
import ./helpers/factory { Action, BatchId, Factory, ModelId, StationId, panels }

with scenarios

fn play(actions: [Action]) {
  with_server(() => {
    var factory = Factory()
    factory.compare()
    for action in actions {
      factory.act(action)
      factory.compare()
    }

    for at, panel in panels() {
      shown = factory.admin.get("/models/{at + 1}")
      expect shown.text_at("name") == panel.name
      expect shown.json_at("steps") == json.encode(panel.steps)
      expect shown.json_at("timing") == json.encode(panel.timing)
      listed = factory.admin.get("/batches?model_id={at + 1}")
      expect json.parse(listed.body).at("items").items().map(row => row.at("from_batch").opt_int())
        == factory.batches.filter(batch => batch.panel == panel).map(batch => batch.from_batch)
    }
  })
}

test "each batch is checked against its own model's table, and has only its own patches" {
  var actions = List<Action>()
  for change in [
    replacing("wake_wait", delay("wake_wait", 120)),
    removing("wake_wait"),
    removing("gamma"),
  ] {
    for id in 1..=5 { actions.push(:post(id, [change])) }
  }

  play(actions + [:restart])
}

test "each model takes a copy just if the plain version does, and copies are patched apart" {
  onto: ModelId = each(1..=4)
  play([
    :post(2, [before("gamma", nap())]),  // On the second model, that's after sleep-out.
    :copy_batch(2, onto),
    :post(2, [removing("nap")]),
    :copy_batch(2, onto),
    :post_to_newest([replacing("gamma", new_gamma())]),
    :post(2, waiting(130)),
    :copy_newest(1),
    :copy_batch(2, onto),
    :post(5, [before("gamma", command("r11", 17))]),  // That's only a register on a vendor page.
    :copy_batch(5, onto),
    :restart,
  ])
}

test "moving a station, or ending its key, leaves the other stations alone" {
  play([
    :assign(2, 2),
    :post(2, [removing("gamma")]),
    :issue_key(2),
    :revoke_key(2),
    :issue_key(2),
    :restart,
  ])
}

test "a station's key can be replaced many times" { play(List.filled(24, Action.issue_key(3))) }

// A late reset is only held where it needs no delay. Elsewhere it fails the older checks.
test "whatever command was stored, and wherever, a station gets what the plain version says" {
  panel = panels()[each(0..4)]
  with_server(() => {
    admin = log_in("admin")
    model = post_model(admin, panel.name, panel.steps, panel.timing, panel.page_select).int_at("id")
    station = add_station(admin, post_batch(admin, model, "first").int_at("id"))
    for target in panel.steps {
      for code in codes {
        batch = post_batch(admin, model, "{code} after {target.name()}").int_at("id")
        change = after(target.name(), command("stored", code))
        store_patch(batch, [change])
        _ = assign(admin, 1, batch)
        for reply in [fetch(station), admin.get("/batches/{batch}/sequence")] {
          match panel.answer_with(change) {
            :served(steps) => { expect reply.json_at("steps") == json.encode(steps) }
            :held(why) => { expect refusal_in(reply) == (409, why.error, why.step) }
            :damaged => { expect reply.status() == 500 }
          }
        }
      }
    }
  })
}

// With so few names and values, drawn edits often meet each other and the timing rows' edges.
type Word = gamma | sleep_out | wake_wait | display_on | extra
type NewName = targets | extra | spare

type Content =
  | write(u8)
  | reset
  | gamma
  | sleep_in
  | sleep_out
  | display_off
  | display_on
  | select(is_standard: Bool)
  | wait(Length)

table Length | ms: Milliseconds {
  brief      | 119
  usual      | 120
  long       | 150
}

type Op = replace | insert_before | insert_after | remove
data DrawnEdit { op: Op, target: Word, name: NewName, content: Content }

fn DrawnEdit.to_edit(self) -> Edit {
  target: Name = @target.name
  name: Name = if @name is :targets { target } else { @name.name }
  step = match @content {
    :write(value) => command(name, 0xB0, [value])
    :reset => command(name, 0x01)
    :gamma => command(name, 0xE0)
    :sleep_in => command(name, 0x10)
    :sleep_out => command(name, 0x11)
    :display_off => command(name, 0x28)
    :display_on => command(name, 0x29)
    :select(is_standard) => to_page(name, if is_standard { 0 } else { 1 })
    :wait(length) => delay(name, length.ms)
  }

  match @op {
    :replace => replacing(target, step)
    :insert_before => before(target, step)
    :insert_after => after(target, step)
    :remove => removing(target)
  }
}

type Drawn =
  | one_edit(BatchId, DrawnEdit)
  | two_edits(BatchId, DrawnEdit, DrawnEdit)
  | edit_newest(DrawnEdit)
  | copy_batch(BatchId, ModelId)
  | copy_newest(ModelId)
  | assign(StationId, BatchId)
  | issue_key(StationId)
  | revoke_key(StationId)
  | restart

type Draws = List<Drawn> where it.size <= 24

test "the server agrees with the plain version, whatever is done to it" (draws: Draws) {
  play(draws.map(drawn => match drawn {
    :one_edit(id, only) => Action.post(id, [only.to_edit()])
    :two_edits(id, first, second) => Action.post(id, [first.to_edit(), second.to_edit()])
    :edit_newest(only) => Action.post_to_newest([only.to_edit()])
    :copy_batch(id, model_id) => Action.copy_batch(id, model_id)
    :copy_newest(model_id) => Action.copy_newest(model_id)
    :assign(id, batch_id) => Action.assign(id, batch_id)
    :issue_key(id) => Action.issue_key(id)
    :revoke_key(id) => Action.revoke_key(id)
    :restart => Action.restart
  }))
}
