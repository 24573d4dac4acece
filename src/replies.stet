// What the routes' replies have in common.
import error
import json { Json }
import sql { Row }
import server/http

// The reply to a request that records something new.
pub data Added { id: Int }
pub Added is Json
pub Added is Row

// The traits are people's text, so they go in the sentence's values, which aren't logged.
pub fn reason_needed(traits: [Text]) -> error.Error {
  refusal = error.conflict(
    "These traits conflict, so it takes a curator's written reason to group their samples.",
    code: "reason_needed",
  )
  error.with_sentence(refusal, "Traits conflict.", traits.map(name => ("trait", copy name)))
}

// The library's format for errors, with a list of `traits` where a reason is needed.
pub fn errors(request: http.Request, e: error.Error) -> http.Response {
  if e.client_code() == "reason_needed" and e.sentence() is some((_, values)) {
    body = json.object()
      .put("error", e.public_message())
      .put("code", e.client_code())
      .put("traits", values.map(((_, name)) => copy name))
    return http.json(409, body.finish())
  }

  http.json_errors(request, e)
}
