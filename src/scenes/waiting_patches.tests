// Patches that have to wait hold up nothing else, and aren't lost or saved twice.
import json
import tasks
import server/scenarios { anonymous, wait }
import /src/main { with_server }
import /src/patch { Edit }
import /src/samples { base, command, new_gamma, removing, replacing, waiting }
import ./helpers/api {
  add_model, add_station, fetch, log_in, patch_count, post_batch, post_copy, post_engineer,
  post_patch, set_up_batch, set_up_patched_batch,
}
import ./helpers/by_hand { with_patches_blocked }
import ./helpers/factory { Action, BatchId, Factory }

with scenarios

test "a station doesn't wait for a queue of patches to another model" {
  with_server(() => {
    (admin, batch) = set_up_batch()
    other = post_batch(admin, add_model(admin, "TFT-320"), "week 1").int_at("id")
    station = add_station(admin, other)
    replies = with_patches_blocked(
      () => tasks.map_index(20, _ => post_patch(admin, batch, [replacing("gamma", new_gamma())])),
      () => {
        asked = Clock.monotonic()
        expect fetch(station).json_at("steps") == json.encode(base())
        expect Clock.monotonic() - asked < 1s
      },
    )
    expect replies.map(reply => reply.int_at("revision")).sorted() == List.filled_by(20, i => i + 1)
  })
}

test "a copy doesn't wait for a queue of patches to the batch that it copies" {
  with_server(() => {
    (admin, batch) = set_up_patched_batch()
    replies = with_patches_blocked(
      () => tasks.map_index(20, _ => post_patch(admin, batch, waiting(150))),
      () => {
        asked = Clock.monotonic()
        expect post_copy(admin, 1, "B", batch).int_at("revision") == 2
        expect Clock.monotonic() - asked < 1s
      },
      at_lock: true,
    )
    expect replies.all(reply => reply.status() == 201)
    expect patch_count(admin, batch) == 22 and patch_count(admin, 2) == 2
  })
}

test "a patch isn't crowded out by the ones that queue behind it" {
  with_server(() => {
    (admin, batch) = set_up_batch()
    replies = with_patches_blocked(
      () => tasks.map_index(60, _ => post_patch(admin, batch, [replacing("gamma", new_gamma())])),
      () => {},
    )
    expect replies.all(reply => reply.status() == 201)
  })
}

test "a patch that's waiting isn't saved once its author is disabled" {
  with_server(() => {
    (admin, batch) = set_up_batch()
    ann_id = post_engineer(admin, "ann").text_at("id")
    posters = [admin, admin, log_in("ann")]
    replies = with_patches_blocked(
      () => tasks.map_index(3, i => {
        wait(1s * i)
        post_patch(posters[i], batch, [replacing("gamma", new_gamma())])
      }),
      () => { expect admin.delete("/engineers/{ann_id}").status() == 204 },
    )
    expect replies.map(reply => reply.status()) == [201, 201, 401]
    expect patch_count(admin, batch) == 2
  })
}

test "retries that wait beside their first try don't apply it again" {
  with_server(() => {
    (admin, batch) = set_up_batch()
    retrying = admin.with_header("idempotency-key", "k")
    replies = with_patches_blocked(
      () => tasks.map_index(4, _ => post_patch(retrying, batch, [replacing("gamma", new_gamma())])),
      () => {},
    )
    expect replies.all(reply => reply.status() == 201 and reply.body == `{"revision":1}`)
    expect post_patch(retrying, batch, [removing("gamma")]).text_at("error") == "key_reused"
    expect patch_count(admin, batch) == 1
  })
}

test "a patch that gets no turn in 20 s is told to try again, and isn't saved" {
  with_server(() => {
    (admin, batch) = set_up_batch()
    replies = with_patches_blocked(
      () => tasks.map_index(3, _ => post_patch(admin, batch, [replacing("gamma", new_gamma())])),
      () => wait(17s),
    )
    expect replies.map(reply => reply.status()).sorted() == [201, 201, 503]
    expect replies.all(reply => reply.status() == 201 or reply.contains("retry-after"))
    expect patch_count(admin, batch) == 2
  })
}

// Each of these patches is safe or unsafe in any order, and on any of the panels.
data Queued { by_admin: Bool, batch: BatchId, is_safe: Bool }
type Queue = List<Queued> where 16 <= it.size <= 32

test "whatever patches are waiting, everything else is answered at once" (queue: Queue) {
  with_server(() => {
    var factory = Factory()
    _ = post_engineer(factory.admin, "ann")
    (admin, ann) = (log_in("admin"), log_in("ann"))
    rewrite: List<Edit> = [replacing("display_on", command("display_on", 0x29, [0]))]
    replies = with_patches_blocked(
      () => tasks.map(
        queue,
        queued => post_patch(
          if queued.by_admin { admin } else { ann },
          queued.batch,
          if queued.is_safe { rewrite } else { [removing("display_on")] },
        ),
      ),
      () => {
        began = Clock.monotonic()
        var changed = copy factory
        for action in [Action.assign(2, 2), :revoke_key(1), :issue_key(3)] { changed.act(action) }
        changed.compare()
        expect anonymous().get("/healthz").status() == 200
        _ = post_batch(ann, add_model(ann, "TFT-320"), "week 1").int_at("id")
        expect Clock.monotonic() - began < 5s
      },
    )

    for at, queued in queue {
      expect replies[at].status() == if queued.is_safe { 201 } else { 422 }
      if queued.is_safe { _ = factory.batches[queued.batch - 1].post(rewrite) }
    }

    factory.compare_batches()
  })
}

// The patches go to each of these batches in turn.
type Round = List<BatchId> where 1 <= it.size <= 5

test "however a long queue is shared among batches, each patch gets through" (round: Round) {
  with_server(() => {
    var factory = Factory()
    admin = log_in("admin")
    ids = List.filled_by(60, n => round[n % round.size])
    rewrite: List<Edit> = [replacing("display_on", command("display_on", 0x29, [0]))]
    replies =
      with_patches_blocked(() => tasks.map(ids, id => post_patch(admin, id, rewrite)), () => {})
    expect replies.all(reply => reply.status() == 201)

    for id in ids { _ = factory.batches[id - 1].post(rewrite) }
    factory.compare_batches()
  })
}
