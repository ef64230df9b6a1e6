import ./helpers { for_servings, step_text }
import ./recipe { Servings }

fn method_for(text: Str, servings: Servings) -> Text {
  sheet = for_servings(text, servings)
  List.filled_by(sheet.steps.size, at => step_text(sheet, at)).join("\n")
}

test "only marked quantities are scaled" {
  text = "Heat to 180 °C. Melt [100 g of butter] in 2 pans for 5 minutes, and add [an egg]."
  expect method_for(text, 6)
    == "Heat to 180 °C. Melt 150 g of butter in 2 pans for 5 minutes, and add 2 eggs."
}

test "a time or a temperature is left alone even in brackets" {
  expect method_for("Bake at [350 F] for [20 minutes].", 8) == "Bake at 350 F for 20 minutes."
}

test "at the original servings each quantity is just as it was typed" {
  expect method_for("[0.33 cups milk], [137.25g flour], [Two eggs]", 4)
    == "0.33 cups milk, 137.25g flour, Two eggs"
}

test "shares are worked out, and add up as they're shown" {
  text = "[50 g sugar]: [a third of the sugar], [a third of the sugar], [the remaining sugar]"
  expect method_for(text, 8)
    == "100 g sugar: a third of the sugar (33 g), a third of the sugar (34 g), the remaining sugar (33 g)"
  expect method_for(text, 4)
    == "50 g sugar: a third of the sugar (16⅔ g), a third of the sugar (16⅔ g), the remaining sugar (16⅔ g)"
  expect method_for("[half of 1 cup milk]", 6) == "half of 1½ cups milk (¾ cup)"
}

test "the parts of a reserved portion add up to it as it's shown" {
  text = "[a third of 50 g nuts]. Reserve [a third of the nuts]. [half the reserved nuts], [the reserved nuts]"
  expect method_for(text, 8)
    .ends_with("nuts (34 g). half the reserved nuts (17 g), the reserved nuts (17 g)")
}

test "a measured portion is scaled, even one that's refused" {
  expect method_for("[300 ml milk], [2 tbsp of the milk]", 8) == "600 ml milk, 4 tbsp of the milk"
  expect method_for("[300 ml milk], [2 tbsp of the milk]", 5) == "375 ml milk, 38 ml of the milk"
  expect method_for("[100 g rice], [150 g of the rice]", 2) == "50 g rice, 75 g of the rice"
  expect method_for("Reserve [1 cup of the pasta water]", 2) == "Reserve ½ cup of the pasta water"
}

test "no line ends between a second measure and its unit" {
  span = Span { words: "450 g/1 lb butter", mark: 0 }
  expect span.text_to_wrap().replace(no_break_space, "_") == "450_g/1_lb butter"
}
