// How a client is told that the catalog refused a request.
import error
import json
import server/http
import ./catalog { Reason, Refusal }

table status_of(reason: Reason) -> u16 {
  :unknown_name or :unknown_profile or :unknown_model => 404
  :name_taken or :would_loop                          => 409
}

table sentence_of(reason: Reason) -> Literal {
  :name_taken      => "A profile or a model already has that name."
  :unknown_profile => "There's no profile of that name."
  :unknown_model   => "There's no model of that name."
  :unknown_name    => "There's no profile or model of that name."
  :would_loop      => "That profile would inherit from itself."
}

pub fn to_error(refusal: Refusal) -> error.Error {
  reason = refusal.reason
  coded = error.new(status_of(reason), code: "{reason}")
  error.with_sentence(coded, sentence_of(reason), [("name", copy refusal.name)])
}

// A request may name hundreds of models, so a refusal says which one it's about.
pub fn respond(request: http.Request, e: error.Error) -> http.Response {
  (sentence, values) = e.sentence() else return http.json_errors(request, e)
  var body = json.object().text("error", sentence).text("code", e.client_code())
  for (key, value) in values { body = body.text(key, value) }
  http.json(e.status, body.finish())
}
