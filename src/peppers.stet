// "Pepper" is the one name whose singular and plural are different ingredients: the spice, and the
// vegetable. So `name_keys.key` keeps its ending, `Mark.distinct_name` makes a counted one plural,
// and `name_index` looks a singular up as both.
import ./name_keys { is_run_of, is_short_for }

// Returns the key of the vegetable that a key such as "red pepper" may also mean.
pub fn as_vegetable(name_key: Str) -> Text? {
  claim (result is not none) == is_run_of("pepper", name_key)

  if not is_short_for("pepper", name_key) { return none }
  " {name_key} ".replace(" pepper ", " peppers ").trim()
}

pub fn is_spice(name_key: Str) -> Bool { name_key.words().last() == "pepper" }
