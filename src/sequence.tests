import ./samples { command, delay }

test "a step says its type in JSON" {
  gamma = `{"type":"command","name":"gamma","code":224,"data":[15,31]}`
  expect json.encode(command("gamma", 0xE0, [15, 31])) == gamma
  expect json.decode<Step>(`{"type":"delay","name":"wait","ms":5}`) == delay("wait", 5)
  expect json.try_decode<Step>(gamma.replace("31", "256")) is none
}
