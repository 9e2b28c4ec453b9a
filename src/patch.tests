import ./samples { after, before, command, delay, removing, replacing }

fn a() -> Step { command("a", 0xB0, [1]) }
fn b() -> Step { delay("b", 10) }
fn c() -> Step { command("c", 0xC0) }

test "each edit changes only the place that it names" {
  expect apply([a(), b()], [replacing("b", delay("b", 20))]) == [a(), delay("b", 20)]
  expect apply([a(), b()], [replacing("a", c())]) == [c(), b()]
  expect apply([a(), b()], [before("a", c())]) == [c(), a(), b()]
  expect apply([a(), b()], [after("b", c())]) == [a(), b(), c()]
  expect apply([a(), b()], [removing("a")]) == [b()]
}

test "an edit sees what the earlier ones did" {
  expect apply([a(), b()], [removing("a"), after("b", a())]) == [b(), a()]
  expect apply([a()], [after("a", b()), after("b", c())]) == [a(), b(), c()]
  expect apply([a(), b()], [removing("a"), after("a", c())]) fails :unknown_step("a")
}

test "an edit can't give two steps one name" {
  change = each(before("a", b()), after("a", b()), replacing("a", b()))
  expect apply([a(), b()], [change]) fails :name_taken("b")
}

test "an edit says its operation in JSON" {
  text = `{"op":"insert_after","target":"a","step":{"type":"delay","name":"b","ms":10}}`
  expect json.decode<Edit>(text) == after("a", b())
  expect json.decode<Edit>(`{"op":"remove","target":"a"}`) == removing("a")
}
