test "a counted thing is made plural, and singular again" {
  (one, several) = each(
    (" egg", " eggs"),
    (" large egg, beaten", " large eggs, beaten"),
    (" bay leaf", " bay leaves"),
    (" ripe peach (stoned)", " ripe peaches (stoned)"),
    (" anchovy", " anchovies"),
    (" turkey", " turkeys"),
    (" fat clove garlic", " fat cloves garlic"),
    (" rib of celery", " ribs of celery"),
    (" jalapeño for the top", " jalapeños for the top"),
  )
  expect inflect(one, is_plural: true) == several and inflect(several, is_plural: false) == one
}

test "any words can be inflected" (words: Text, is_plural: Bool) {
  expect inflect(words, is_plural).size >= words.size - 3
}

expect key("Large  Eggs") == key("large egg") and key("Tomatoes") == key("tomato")
expect key("egg whites") != key("eggs")
expect is_short_for("sugar", "caster sugar") and not is_short_for("nut", "walnut")
expect without_treatment("melted butter") == "butter"
expect without_treatment("peanut butter") is none and without_treatment("red onion") is none

type Letters = List<u8> where 1 <= it.size <= 6

test "any noun but pepper is the same ingredient as its plural" (letters: Letters) {
  start = letters.map(letter => "{Char('a' + letter % 26)}").join("")
  noun = start + each("", "e", "ie", "y", "che", "she", "sse", "xe", "ch", "u", "o")
  expect (key(noun) == key(plural(noun))) == (noun != "pepper")
}

test "an egg, a yolk or an egg white is counted, whatever words describe it" {
  expect counts_eggs(
    each(
      "egg",
      "Large Eggs",
      "hard-boiled eggs",
      "large, free-range hen’s eggs",
      "(60 g) eggs",
      "quail eggs in their shells",
      "eggs room temperature",
      "egg large",
      "egg blitzed",
      "yolks",
      "large egg yolk",
      "yolks of egg",
      "egg whites",
      "duck egg white",
      "egg-whites",
      "whites of large eggs",
    )
  )
}

test "nothing else is" {
  expect not counts_eggs(
    each(
      "eggplant",
      "egg plants",
      "egg noodle nests",
      "egg noodles",
      "egg white omelette",
      "eggs benedict muffins",
      "nutmeggs",
      "boxes of eggs",
      "400 g cans quail eggs",
      "large dozen eggs",
      "rolls with egg",
      "whites",
      "leek whites",
      "whites of leeks with egg",
    )
  )
}

test "no words after a preposition change what's counted" (words: Text) {
  expect counts_eggs("eggs in {words}") and not counts_eggs("box of {words} eggs")
}
