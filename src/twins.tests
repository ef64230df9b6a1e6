import ./helpers {
  UpToTwelve, doubled, for_servings, listed, parts_shown, said, step_text, to_buy, without_brackets,
}

// Returns the second measure's words and the name, if the mark is a twin.
fn found(words: Str) -> (Text, Text)? {
  (first, rest) = measure.read(words) else panic("it begins with a measure")
  from = words.size - rest.size
  (_, twin) = try find(words, from, first.unit)
  naming = twin.naming_words(words, from)
  (copy words[twin.amount_start..twin.amount_end], copy names.without_note(naming))
}

test "a second measure follows a slash, or stands alone in parentheses" {
  second =
    each("8oz", "1 lb 2 oz", "1/2 cup", "2 heaped tbsp", "half a stick", "a knob", "4", "four")
  written = each("", "about ", "About ") + second
  for words in [
    "225g/{written} butter",
    "225 g / {written} butter, cold",
    "225 g ({written}) butter",
    "225 g butter ( {written} )",
    "225 g butter ({written}) straight from the fridge",
    "225 g butter, finely diced ({written}), for the top",
  ] {
    expect found(words) == (second, "butter")
  }
}

test "a weight after a count and its noun is for all of them" {
  note = each(
    "",
    ", skinned",
    " skinned and diced",
    " with skin",
    " skin on",
    " for the stock",
    "; cold",
  )
  expect found("8 thighs (1 kg){note}") == ("1 kg", "thighs")
  expect found("4 (6 oz) steaks (680 g)") == ("680 g", "(6 oz) steaks")
}

test "a name may go on after the second measure" {
  expect found("1 cup packed (200 g) brown sugar") == ("200 g", "packed brown sugar")
  expect found("1 small bunch (30 g) parsley") == ("30 g", "small bunch parsley")
  expect found("1 tub (200 g) of cream") == ("200 g", "tub of cream")
}

test "a size, or what a container holds, is no twin" {
  words = each(
    "4 (6 oz) steaks",
    "4 large (6 oz) steaks",
    "1 dozen (2 oz) rolls",
    "2 fillets (150 g each)",
    "2 fillets (150 g) each",
    "2 tortillas (20 cm)",
    "2 x 400g/14oz cans tomatoes",
    "1 can beans (400 g)",
    "1 large can (400 g) beans",
    "1 pack tortillas (8)",
  )
  expect found(words) is none
}

test "nor is a number that may be of something else" {
  words = each(
    "100 g flour (120 g)",
    "500 g flour (00)",
    "500 g flour (A)",
    "1 cup milk (or 200 ml cream)",
    "1 cup milk, or cream (200 ml)",
    "1 cup milk or (200 ml) cream",
    "1 cup flour plus extra (30 g)",
    "2 tbsp oil for the beef (500 g)",
    "1 kg beef, cut into steaks (8 oz)",
    "2 salmon (150 g) fillets",
    "2 sea bass (150 g) fillets",
    "2 of the (6 oz) 2 cm steaks",
    "250 ml/8 fl. oz milk",
    "250 ml/40 °C water",
    "5 cm/2 in ginger",
  )
  expect found(words) is none
}

test "a weight after large is a size, but one after cold is flagged" {
  sheet = doubled("Fry [2 large (6 oz) steaks] and [2 cold (6 oz) chops].")
  expect listed(sheet) == ["4 large (6 oz) steaks"]
  expect step_text(sheet) == "Fry 4 large (6 oz) steaks and 2 cold (6 oz) chops."
  expect said(sheet)
    == ["“2 cold (6 oz) chops” isn't listed or scaled. Begin it with one plain amount."]
}

const twin_step =
  "Sift [1 cup (120 g) flour]. Beat [225g/8oz butter]. Add [1/2 cup milk (120 ml), warmed]. "
    + "Brown [8 chicken thighs (about 1 kg)] and [500 g potatoes (about 4)]."

test "both measures of a twin are scaled and listed" {
  sheet = doubled(twin_step)
  expect listed(sheet) == [
    "2 cups flour (240 g)",
    "450 g butter (1 lb)",
    "1 cup milk (240 ml)",
    "16 chicken thighs (about 2 kg)",
    "1 kg potatoes (about 8)",
  ]
  expect step_text(sheet)
    == "Sift 2 cups (240 g) flour. Beat 450 g/1 lb butter. Add 1 cup milk (240 ml), warmed. Brown 16 chicken thighs (about 2 kg) and 1 kg potatoes (about 8)."
  expect said(sheet).is_empty()
  expect listed(for_servings(twin_step, 3))[0] == "¾ cup flour (90 g)"
  expect step_text(for_servings(twin_step, 4)) == without_brackets(twin_step)
  expect listed(for_servings(twin_step, 4))[1] == "225g butter (8oz)"
}

test "a share of a twin shows both measures" {
  sheet = doubled(
    "Sift [1 cup (120 g) flour]. Set aside [a quarter of the flour]. Add [the remaining flour], then [the reserved flour]."
  )
  expect listed(sheet) == ["2 cups flour (240 g), divided"] and said(sheet).is_empty()
  expect step_text(sheet).ends_with(
    "the flour (½ cup / 60 g). Add the remaining flour (1½ cups / 180 g), then the reserved flour (½ cup / 60 g)."
  )
  expect parts_shown(sheet) == ["½ cup / 60 g", "1½ cups / 180 g"]
  expect said(doubled("[half of 1 cup (120 g) flour] [three quarters of the flour]")) == [
    "1 cup / 120 g of the flour is left over, and never used.",
    "“three quarters of the flour” takes ½ cup / 60 g more than remains.",
  ]
}

test "a share of its mixture shows neither" {
  sheet = doubled(
    "Mix [1 cup (120 g) flour] with [1 tsp salt] and set aside. Add [half the flour mixture], then [the remaining flour mixture]."
  )
  expect listed(sheet) == ["2 cups flour (240 g)", "2 tsp salt"] and said(sheet).is_empty()
  expect step_text(sheet).ends_with("Add half the flour mixture, then the remaining flour mixture.")
}

test "second measures are summed only if each amount has one, and they can be added" {
  sheet = doubled(
    "Beat [100g/4oz sugar]. Add [50g/2oz sugar]. Sift [1 cup (120 g) flour]. Dust with [1 tbsp flour]."
  )
  expect listed(sheet) == ["300 g sugar (12 oz), divided", "2 cups + 2 tbsp flour, divided"]
  expect step_text(sheet).contains("Sift 2 cups (240 g) flour.") and said(sheet).is_empty()
  expect to_buy(doubled("[1 cup (120 g) oats] [1 cup (4 oz) oats]")) == "4 cups oats"
  expect to_buy(doubled("[1 yam (about 1 kg)] [1 yam (600 g)] [yams]"))
    == "4 + extra yams (about 3.2 kg)"
}

test "a twin's count gives its noun an ending, if it comes before the noun" {
  (one, two) = each(
    ("1 large onion (150 g), sliced", "2 large onions (300 g), sliced"),
    ("1 onion, sliced(150 g)", "2 onions, sliced(300 g)"),
    ("150 g (1) large, ripe pear", "300 g (2) large, ripe pears"),
    ("150 g/1 pear", "300 g/2 pears"),
    ("150 g pear (1)", "300 g pear (2)"),
    ("1 small bunch (30 g) parsley", "2 small bunches (60 g) parsley"),
    ("1 clove (2 g), crushed", "2 cloves (4 g), crushed"),
    ("1 clove (5 g) of garlic", "2 cloves (10 g) of garlic"),
  )
  expect step_text(doubled("[{one}]")) == two and step_text(for_servings("[{two}]", 2)) == one
}

test "a third measure is flagged, and so is a twin as a portion" {
  words = each(
    "225g/8oz/1 cup butter",
    "225g/8oz butter (1 cup)",
    "1 cup (225 g/8 oz) butter",
    "15 g (1 tbsp) butter (a knob)",
    "1 cup butter (225 g) plus 1 tbsp",
    "1 cup butter (or 200 ml oil)",
    "1 tbsp (15 g) of the butter",
    "the remaining 15 g butter (a knob)",
    "the other half cup (100 g) butter",
    "half butter (100 g)",
  )
  sheet = doubled("[200 g butter] [{words}]")
  expect listed(sheet) == ["400 g butter"] and step_text(sheet) == "400 g butter {words}"
  expect said(sheet) == ["“{words}” isn't listed or scaled. Begin it with one plain amount."]
}

test "a twin's second measure can show that half butter is a portion, or that a pepper is counted" {
  expect step_text(doubled("[1 stick (113 g) butter] [half butter]")).ends_with("(1 stick / 113 g)")
  expect to_buy(doubled("[1 lemon (100 g)] [half lemon]")) == "3 lemons"
  expect doubled("[150 g pepper (1)] [2 g pepper]").items.size == 2
}

test "a measured portion of a twin may use either measure" {
  sheet = doubled(
    "Melt [1 stick (8 tbsp) butter]. Add [2 tbsp of the butter], then [the remaining butter]."
  )
  expect listed(sheet) == ["2 sticks butter (1 cup), divided"] and said(sheet).is_empty()
  expect step_text(sheet)
    .ends_with("Add 4 tbsp of the butter, then the remaining butter (12 tbsp).")
}

test "it uses the one in its own unit, or else the first that it converts to" {
  (total, portion, rest) = each(
    ("1 cup (250 ml)", "50 ml", "400 ml"),
    ("1 cup (250 ml)", "2 tbsp", "1¾ cups"),
    ("250 ml (1 cup)", "2 tbsp", "440 ml"),
    ("250 ml (1 cup)", "½ cup", "1 cup"),
    ("500 g (about 4)", "1", "6"),
  )
  sheet = doubled("[{total} plums] [{portion} of the plums] [the remaining plums]")
  expect step_text(sheet).ends_with("({rest})") and said(sheet).is_empty()
}

test "the first measured portion settles the measure" {
  sheet = doubled(
    "Sift [2 cups (250 g) flour]. Dust with [30 g of the flour]. Add [1 tbsp of the flour], then [the remaining flour]."
  )
  expect listed(sheet) == ["4 cups flour (500 g), divided"]
    and step_text(sheet).ends_with("(440 g).")
  expect said(sheet)
    == ["“2 tbsp of the flour” can't be taken from 500 g. Use the same kind of unit."]
}

test "one that's refused settles nothing, and nor does a portion of another amount" {
  start = each(
    "[1 cup (120 g) oats] [200 g of the oats]",
    "[1 cup (90 g) oats] [90 g of the oats] [1 cup (120 g) oats]",
  )
  expect step_text(doubled("{start} [all the oats]")).ends_with("(2 cups / 240 g)")
}

test "it settles earlier portions too, and all that's set aside" {
  sheet = doubled(
    "Reserve [half of 1 cup (120 g) oats]. Reserve [the remaining oats]. Add [the reserved oats], [20 g of the reserved oats] and [the reserved oats]."
  )
  expect sheet.steps[0].filter_map(span => copy span.worked_out)
    == ["120 g", "120 g", "120 g", "80 g"]
  expect parts_shown(sheet) == ["120 g", "120 g"] and said(sheet).is_empty()
  expect said(doubled("[1 cup (120 g) oats] [30 g of the oats] [all the oats]")) == [
    "180 g of the oats is left over, and never used.",
    "“all the oats” takes 60 g more than remains.",
  ]
}

test "portions in one measure don't change how the other is rounded" (servings: UpToTwelve) {
  divided = for_servings("[2 cups (250 g) flour] [1 g of the flour]", servings)
  expect divided.items[0].amount == for_servings("[2 cups flour]", servings).items[0].amount
}

const printed_vocabulary: List<Text> = [
  " g", " cups", " cloves", " large", " of", " the", " plums", " chopped", " é", ",", " (", ")",
  "/", "-", "–", " or ", "about ", " minutes",
]

test "whatever is around the numbers of a twin or a range, both are scaled or I'm told" (
  before: List<u8>,
  after: List<u8>,
) {
  around = [before, after].map(
    choices => choices.first_items(2)
      .map(choice => printed_vocabulary[choice % printed_vocabulary.size])
      .join("")
  )
  (head, tail) = (around[0], around[1])
  words = each(
    "3-7{head} plums{tail}",
    "3 ml/7{head} plums{tail}",
    "3{head} plums (7 oz){tail}",
    "3 ml{head} (7){tail} plums",
  )
  sheet = doubled("[{words}]")
  if step_text(sheet).starts_with("6") and step_text(sheet).contains("(7 oz)") {
    // A parenthesis that's left open puts the weight before the name, where it's a size.
    expect head.contains("(")
  } else if said(sheet).is_empty() {
    expect step_text(sheet).starts_with("6") and step_text(sheet).contains("14")
  } else {
    expect step_text(sheet).starts_with("3") == step_text(sheet).contains("7")
  }
}
