// An error's own message is logged, so it can't hold what a dealer wrote. A refusal that names a
// ticket carries the number apart, and it's only put into the reply.
import error { Error }
import json
import server/http

// `sentence` has `{ticket}` where the number goes.
pub fn naming_ticket(take e: Error, sentence: Literal, number: Str) -> Error {
  error.with_sentence(e, sentence, [("ticket", number)])
}

pub fn respond(request: http.Request, e: Error) -> http.Response {
  some((sentence, [("ticket", number)])) = e.sentence() else return http.json_errors(request, e)
  message = sentence.replace(`{ticket}`, number)
  http.json(e.status, json.object().put("error", message).put("code", e.client_code()).finish())
}
