import ./helpers { Letters, doubled, expect_counted, for_servings, step_text, to_buy }

test "a counted thing is made plural, and singular again" {
  (one, several) = each(
    (" egg", " eggs"),
    (" large egg, beaten", " large eggs, beaten"),
    (" bay leaf", " bay leaves"),
    (" ripe peach (stoned)", " ripe peaches (stoned)"),
    (" anchovy", " anchovies"),
    (" turkey", " turkeys"),
    (" fat clove garlic", " fat cloves garlic"),
    (" rib of celery", " ribs of celery"),
    (" jalapeño for the top", " jalapeños for the top"),
  )
  expect inflect(one, is_plural: true) == several and inflect(several, is_plural: false) == one
}

test "any words can be inflected" (words: Text, is_plural: Bool) {
  expect inflect(words, is_plural).size >= words.size - 3
}

test "an anchovy in oil counts anchovies" {
  expect step_text(doubled("[1 anchovy in oil] [1 onion blitzed]"))
    == "2 anchovies in oil 2 onion blitzed"
}

test "words that say what a thing comes in or with are left alone" {
  after = each(" in oil", " In Thin Slices", " with skin", " without bones", " mashed with a fork")
  expect_counted(each("", "bone in ", "x 12 cm "), "sardine", "sardines", after)
}

test "no ending is put on a word of preparation that isn't known" (letters: Letters) {
  word = letters.map(letter => "{Char('a' + letter % 26)}").join("") + "zzed"
  expect step_text(doubled("[1 onion {word}]")) == "2 onion {word}"
  expect step_text(doubled("[1 onion {word} finely]")) == "2 onion {word} finely"
  expect step_text(doubled("[1 fillet skin on]")) == "2 fillet skin on"
  expect_counted("cardamom ", "seed", "seeds")
}

test "a noun with a capital gets the same ending as one without" {
  (one, several) = each(
    ("Tomato", "Tomatoes"),
    ("Bay Leaf", "Bay Leaves"),
    ("Chilli", "Chillies"),
    ("Pie", "Pies"),
    ("Trout", "Trout"),
    ("Large Can tomatoes", "Large Cans tomatoes"),
  )
  expect_counted("", one, several)
}

test "a quiche and two quiches are one item" {
  expect to_buy(doubled("[1 quiche] [2 quiches]")) == "6 quiches"
  expect to_buy(for_servings("[2 quiches] [2 smoothies]", 2)) == "1 quiche; 1 smoothie"
}
