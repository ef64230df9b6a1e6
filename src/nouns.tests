test "a counted thing is made plural, and singular again" {
  (one, several) = each(
    (" egg", " eggs"),
    (" large egg, beaten", " large eggs, beaten"),
    (" bay leaf", " bay leaves"),
    (" ripe peach (stoned)", " ripe peaches (stoned)"),
    (" anchovy", " anchovies"),
    (" turkey", " turkeys"),
    (" fat clove garlic", " fat cloves garlic"),
    (" rib of celery", " ribs of celery"),
    (" jalapeño for the top", " jalapeños for the top"),
  )
  expect inflect(one, is_plural: true) == several and inflect(several, is_plural: false) == one
}

test "any words can be inflected" (words: Text, is_plural: Bool) {
  expect inflect(words, is_plural).size >= words.size - 3
}
