// Lets an error's message quote what a flier typed, without that reaching the server's log.
//
// An error's own message is logged. Its sentence isn't, so such a message is carried there. The
// library never shows a sentence, so replies are made through `for_client` and `json_reply`.
import error
import json { Json }
import server/http

// The client is shown `message` in place of the error's own, and the log isn't.
pub fn with_unlogged(take failure: error.Error, message: Text) -> error.Error {
  error.with_sentence(failure, `{message}`, [("message", message)])
}

fn unlogged(failure: error.Error) -> Text? {
  (`{message}`, [(_, message)]) = try failure.sentence() else return none
  message
}

pub fn for_client(failure: error.Error) -> Text { unlogged(failure) else failure.public_message() }

// This has the shape of the library's JSON errors.
data ErrorBody is Json { error: Text, code: Text }

pub fn json_reply(request: http.Request, failure: error.Error) -> http.Response {
  message = unlogged(failure) else return http.json_errors(request, failure)
  http.json(failure.status, json.encode(ErrorBody { error: message, code: failure.client_code() }))
}
