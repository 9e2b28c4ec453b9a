// Adding a model, and a batch of it.
import json
import server/scenarios { anonymous }
import /src/main { with_server }
import /src/samples { base, delay, timing }
import ./helpers/api { add_model, log_in, post_batch, post_model }

with scenarios

test "a model keeps its base and its timing table" {
  with_server(() => {
    admin = log_in("admin")
    added = post_model(admin, "TFT-240", base())
    expect added.status() == 201

    shown = admin.get("/models/{added.int_at("id")}")
    expect shown.json_at("steps") == json.encode(base())
    expect shown.json_at("timing") == json.encode(timing())
    expect admin.get("/models").text_at("items.0.name") == "TFT-240"
    expect admin.get("/models/99").status() == 404
    expect post_model(admin, "TFT-240", base()).status() == 409
    expect post_model(anonymous(), "TFT-320", base()).status() == 401
  })
}

test "a base that fails a check is refused, and isn't stored" {
  with_server(() => {
    admin = log_in("admin")
    refused = post_model(admin, "TFT-240", base()[..4] + [delay("hasty", 20)] + base()[5..])
    expect refused.status() == 422
    expect refused.text_at("error") == "delay_too_short" and refused.text_at("step") == "hasty"
    expect refused.text_at("message") == "hasty has to wait at least 120 ms after sleep_out"
    expect admin.get("/models").int_at("items.size") == 0
  })
}

test "a base with no display-on is refused without a step" {
  with_server(() => {
    refused = post_model(log_in("admin"), "TFT-240", base()[..5])
    expect refused.status() == 422
    expect refused.body == `{"error":"no_display_on","message":"there's no display-on"}`
  })
}

// A timing table that's forgotten or misspelled mustn't pass for an empty one.
test "a model has to give its timing table" {
  with_server(() => {
    untimed = json.object().put("name", "TFT-240").put("steps", base()).finish()
    expect log_in("admin").post("/models", untimed).status() == 400
  })
}

test "a batch belongs to a model, and has its own name there" {
  with_server(() => {
    admin = log_in("admin")
    (small, large) = (add_model(admin, "TFT-240"), add_model(admin, "TFT-320"))
    expect post_batch(admin, small, "week 1").status() == 201
    expect post_batch(admin, small, "week 1").status() == 409
    expect post_batch(admin, large, "week 1").status() == 201
    expect post_batch(admin, 99, "week 1").status() == 404

    expect admin.get("/batches").int_at("items.size") == 2
    listed = admin.get("/batches?model_id={large}")
    expect listed.int_at("items.size") == 1 and listed.int_at("items.0.model_id") == large
  })
}
