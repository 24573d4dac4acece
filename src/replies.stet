// What the routes' replies have in common.
import error
import json { Json }
import sql { Row }
import server/http
import ./counts { least_seeds }

// The reply to a request that records something new.
pub data Added { id: Int }
pub Added is Json
pub Added is Row

// The traits are people's text, so they go in the sentence's values, which aren't logged.
pub fn reason_needed(traits: [Text]) -> error.Error {
  refusal = error.conflict(
    "These traits conflict, so it takes a curator's written reason to group their samples.",
    code: "reason_needed",
  )
  error.with_sentence(refusal, "Traits conflict.", traits.map(name => ("trait", copy name)))
}

pub fn ruled_distinct(distinction_ids: [Int]) -> error.Error {
  refusal = error.conflict(
    "That would group samples that a curator has ruled distinct.",
    code: "ruled_distinct",
  )
  error.with_sentence(refusal, "Ruled distinct.", distinction_ids.map(id => ("id", "{id}")))
}

pub fn too_few_sites() -> error.Error {
  error.conflict(
    "Its group would have fewer than two sites that each hold {least_seeds} fresh seeds.",
    code: "too_few_sites",
  )
}

pub fn loses_restriction() -> error.Error {
  error.conflict(
    "It has a sharing condition that would stay on fewer than {least_seeds} fresh seeds.",
    code: "loses_restriction",
  )
}

// The library's format for errors, with a list of `traits` where a reason is needed, and of
// `distinction_ids` where those are in the way.
pub fn errors(request: http.Request, e: error.Error) -> http.Response {
  (_, values) = e.sentence() else return http.json_errors(request, e)
  texts = values.map(((_, text)) => copy text)
  refusal = json.object().put("error", e.public_message()).put("code", e.client_code())
  body = match e.client_code() {
    "reason_needed" => refusal.put("traits", texts)
    "ruled_distinct" =>
      refusal.put("distinction_ids", texts.map(id => id.to_int() else panic("it was an id")))
    else => return http.json_errors(request, e)
  }

  http.json(409, body.finish())
}
