// How a client is told that the catalog refused a request.
import error
import json
import server/http
import ./catalog { Reason, Refusal }

table answer_to(reason: Reason) -> (u16, Literal) {
  :name_taken         => (409, "A profile or a model already has that name.")
  :unknown_name       => (404, "There's no profile or model of that name.")
  :unknown_profile    => (404, "There's no profile of that name.")
  :unknown_model      => (404, "There's no model of that name.")
  :would_loop         => (409, "That profile would inherit from itself.")
  :nested_pick        => (409, "That was picked together with a profile above it.")
  :too_many_names     => (409, "The catalog has no room for another profile or model.")
  :too_many_entries   => (409, "The catalog has no room for that many entries.")
  :too_many_inherited => (409, "It and the profiles above it would have too many entries.")
}

pub fn to_error(refusal: Refusal) -> error.Error {
  (status, sentence) = answer_to(refusal.reason)
  var values = List<(Text, Text)>()
  if refusal.name is some(name) { values.push(("name", name)) }
  error.with_sentence(error.new(status, code: "{refusal.reason}"), sentence, values)
}

// A request may name hundreds of models, so a refusal says which one it's about.
pub fn respond(request: http.Request, e: error.Error) -> http.Response {
  (sentence, values) = e.sentence() else return http.json_errors(request, e)
  var body = json.object().text("error", sentence).text("code", e.client_code())
  for (key, value) in values { body = body.text(key, value) }
  http.json(e.status, body.finish())
}
