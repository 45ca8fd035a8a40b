// Curves, treatments, segments and scenarios go by the names that planners give them.
import error
import server/http

// Every name has to work in a path, or what it names could never be deleted.
pub type Name = Text
  where 1 <= it.char_count() <= 100
      and not it.char_list().any(c => c.is_unsafe_to_print())
      and fits_in_path(it),
    "must be 1 to 100 printable characters that a path can hold, so no part of it is . or .."

const separators = ascii_set("/\\;")

// The server refuses these in a path, even when they're escaped.
fn fits_in_path(name: Str) -> Bool {
  name != "\u{fffd}" and name.split_in(separators).all(part => part != "." and part != "..")
}

pub fn from_path(part: http.WithSlashes) -> Name {
  Name.of(copy part.text)
    else fail error.bad_request("a name is 1 to 100 printable characters", code: "bad_name")
}
