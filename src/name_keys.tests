expect key("Large  Eggs") == key("large egg") and key("Tomatoes") == key("tomato")
expect key("egg whites") != key("eggs")
expect is_short_for("sugar", "caster sugar") and not is_short_for("nut", "walnut")
expect without_treatment("melted butter") == "butter"
expect without_treatment("peanut butter") is none and without_treatment("red onion") is none

type Letters = List<u8> where 1 <= it.size <= 6

test "any noun but pepper is the same ingredient as its plural" (letters: Letters) {
  start = letters.map(letter => "{Char('a' + letter % 26)}").join("")
  noun = start + each("", "e", "ie", "y", "che", "she", "sse", "xe", "ch", "u", "o")
  expect (key(noun) == key(plural(noun))) == (noun != "pepper")
}
