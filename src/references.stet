// The words that point back to an earlier amount, such as "the", "the remaining" or "the reserved".
import ./wording { after, after_any }

const pointers: List<Text> = ["the", "that", "this", "those", "these"]
const remainders: List<Text> = ["remaining", "rest of", "remainder of", "last of"]

// Words such as "the rest of the reserved", and the text that follows them.
pub data Reference { rest: Str, is_remainder: Bool = false, is_reserved: Bool = false }

pub fn is_reference(text: Str) -> Bool {
  (after_any(text, pointers) else after_any(text, remainders) else after(text, "reserved"))
    is not none
}

pub fn Reference.read(text: Str) -> Reference {
  var found = Reference { rest: text }
  loop {
    if after_any(found.rest, pointers) is some(next) {
      found.rest = next
    } else if (after_any(found.rest, remainders) else after_any(found.rest, ["other", "last"]))
        is some(next) {
      (found.rest, found.is_remainder) = (next, true)
    } else if after_any(found.rest, ["reserved", "set-aside"]) is some(next) {
      (found.rest, found.is_reserved) = (next, true)
    } else {
      return found
    }
  }
}
