// How a refusal reaches the client.
import error
import json { Json }
import server/http
import ./copies { Unsuited }
import ./refusal { Refusal }
import ./revision { Damaged, OverLimit }

// The same shape as every other error, with the step added.
data RefusalBody is Json { error: Text, message: Text, step: Text? }

const refusal_attachment: Str = "refusal"

// Runs something that judges this batch's patches, and turns its failure into the request's.
pub fn judging<T>(
  batch_id: Int,
  judge: fn() -> T fails Refusal | Unsuited | OverLimit | Damaged | error.Error,
) -> T {
  judge() catch e {
    match e {
      Refusal(why) => fail refused(why)
      Unsuited(unsuited) => fail refused_copy(unsuited)
      OverLimit(limit) => fail over_limit(limit)
      Damaged(_) => fail damaged(batch_id)
      error.Error(other) => fail other
    }
  }
}

pub fn refused(why: Refusal) -> error.Error { with_body(error.new(422, code: "refused"), why) }

fn refused_copy(unsuited: Unsuited) -> error.Error {
  message = "at revision {unsuited.revision}, {unsuited.why.message}"
  refused(Refusal { ..unsuited.why, message })
}

pub fn held(why: Refusal) -> error.Error { with_body(error.conflict(code: "held"), why) }

// The body goes in an attachment, since it has the client's own words, which mustn't be logged.
fn with_body(take failure: error.Error, why: Refusal) -> error.Error {
  body = json.encode(RefusalBody { error: why.rule.name, message: why.message, step: why.step })
  error.with_attachment(failure, refusal_attachment, body.into_bytes())
}

fn over_limit(limit: OverLimit) -> error.Error {
  match limit {
    :too_many_steps => error.conflict(
      "A sequence can have at most {revision.max_steps} steps.",
      code: "too_many_steps",
    )
    :too_many_patches => error.conflict(
      "A batch can have at most {revision.max_patches} patches.",
      code: "too_many_patches",
    )
  }
}

pub fn damaged(batch_id: Int) -> error.Error {
  error.other("the stored patches of batch {batch_id} don't make a safe sequence")
}

pub fn errors(request: http.Request, failure: error.Error) -> http.Response {
  for (kind, body) in failure.attachments() {
    if kind == refusal_attachment { return http.json(failure.status, body.utf8_lossy()) }
  }

  http.coded_errors(request, failure)
}
