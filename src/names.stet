// Curves, treatments, segments and scenarios go by the names that planners give them.
import error
import server/http

// A client would rewrite a path that had "." or ".." as a name.
pub type Name = Text
  where 1 <= it.char_count() <= 100
      and it != "."
      and it != ".."
      and not it.char_list().any(c => c.is_unsafe_to_print()),
    "must be 1 to 100 printable characters, and not . or .."

pub fn from_path(part: http.WithSlashes) -> Name {
  Name.of(copy part.text)
    else fail error.bad_request("a name is 1 to 100 printable characters", code: "bad_name")
}
