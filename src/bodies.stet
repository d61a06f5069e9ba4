// The library refuses a field that a route's body doesn't have, but never looks at the body of a
// route that takes none. So each such write takes a `NoBody`.
import error
import json { Json }
import server/http

// Reading this fails with 400 unless the body is empty or `{}`, whatever its content type.
pub type NoBody {}

data NoFields is Json {}

pub NoBody is http.Input {
  source = :body

  fn read(request: http.Request, _name: Str) -> NoBody {
    body = request.any_sent().body()
    if not body.is_empty() {
      _ = json.decode_strict<NoFields>(body) catch _ {
        fail error.bad_request("That request takes no body.")
      }
    }

    NoBody {}
  }
}
