import ./helpers { doubled, listed, said, step_text }

// Returns the second measure's words and the name, if the mark is a twin.
fn found(words: Str) -> (Text, Text)? {
  (first, rest) = measure.read(words) else panic("it begins with a measure")
  from = words.size - rest.size
  (_, twin) = try find(words, from, first.unit)
  naming = twin.naming_words(words, from)
  (copy words[twin.amount_start..twin.amount_end], copy names.without_note(naming))
}

test "a second measure follows a slash, or stands alone in parentheses" {
  second =
    each("8oz", "1 lb 2 oz", "1/2 cup", "2 heaped tbsp", "half a stick", "a knob", "4", "four")
  written = each("", "about ", "About ") + second
  for words in [
    "225g/{written} butter",
    "225 g / {written} butter, cold",
    "225 g ({written}) butter",
    "225 g butter ( {written} )",
    "225 g butter ({written}) straight from the fridge",
    "225 g butter, finely diced ({written}), for the top",
  ] {
    expect found(words) == (second, "butter")
  }
}

test "a weight after a count and its noun is for all of them" {
  note = each(
    "",
    ", skinned",
    " skinned and diced",
    " with skin",
    " skin on",
    " for the stock",
    "; cold",
  )
  expect found("8 thighs (1 kg){note}") == ("1 kg", "thighs")
  expect found("4 (6 oz) steaks (680 g)") == ("680 g", "(6 oz) steaks")
}

test "a name may go on after the second measure" {
  expect found("1 cup packed (200 g) brown sugar") == ("200 g", "packed brown sugar")
  expect found("1 small bunch (30 g) parsley") == ("30 g", "small bunch parsley")
  expect found("1 tub (200 g) of cream") == ("200 g", "tub of cream")
}

test "a size, or what a container holds, is no twin" {
  words = each(
    "4 (6 oz) steaks",
    "4 large (6 oz) steaks",
    "1 dozen (2 oz) rolls",
    "2 fillets (150 g each)",
    "2 fillets (150 g) each",
    "2 tortillas (20 cm)",
    "2 x 400g/14oz cans tomatoes",
    "1 can beans (400 g)",
    "1 large can (400 g) beans",
    "1 pack tortillas (8)",
  )
  expect found(words) is none
}

test "nor is a number that may be of something else" {
  words = each(
    "100 g flour (120 g)",
    "500 g flour (00)",
    "500 g flour (A)",
    "1 cup milk (or 200 ml cream)",
    "1 cup milk, or cream (200 ml)",
    "1 cup milk or (200 ml) cream",
    "1 cup flour plus extra (30 g)",
    "2 tbsp oil for the beef (500 g)",
    "1 kg beef, cut into steaks (8 oz)",
    "2 salmon (150 g) fillets",
    "2 sea bass (150 g) fillets",
    "2 of the (6 oz) 2 cm steaks",
    "250 ml/8 fl. oz milk",
    "250 ml/40 °C water",
    "5 cm/2 in ginger",
  )
  expect found(words) is none
}

test "a weight after large is a size, but one after cold is flagged" {
  sheet = doubled("Fry [2 large (6 oz) steaks] and [2 cold (6 oz) chops].")
  expect listed(sheet) == ["4 large (6 oz) steaks"]
  expect step_text(sheet) == "Fry 4 large (6 oz) steaks and 2 cold (6 oz) chops."
  expect said(sheet)
    == ["“2 cold (6 oz) chops” isn't listed or scaled. Begin it with one plain amount."]
}
