import ./helpers { doubled, followed, listed, problems_in, said, step_text }
import ./problems { Flag }

test "the chicken is the boneless chicken thighs" {
  sheet = doubled(
    "Cube [600 g boneless chicken thighs]. Fry [half the chicken], then [the remaining chicken]."
  )
  expect step_text(sheet)
    .ends_with("Fry half the chicken (600 g), then the remaining chicken (600 g).")
  expect said(sheet).is_empty()
}

test "the chicken could be the thighs or the stock, and takes from neither" {
  sheet = doubled(
    "Brown [600 g boneless chicken thighs]. Add [500 ml chicken stock]. Add [half the chicken]."
  )
  expect step_text(sheet).ends_with("Add half the chicken.")
  expect listed(sheet) == ["1.2 kg boneless chicken thighs", "1 litre chicken stock"]
  expect said(sheet)
    == ["“half the chicken” could be the boneless chicken thighs or the chicken stock."]
}

test "the chocolate is the dark chocolate chips that I set aside" {
  sheet = doubled("Melt [200 g dark chocolate chips] and set aside. Pour in [the chocolate].")
  expect listed(sheet) == ["400 g dark chocolate chips"] and said(sheet).is_empty()
}

test "a later mark has to mean one ingredient that has an amount" {
  expect problems_in("[100 g butter] [the melted butter]").is_empty()
  expect problems_in("[2 garlic cloves] [the garlic]").is_empty()
  expect problems_in("[100 g butter] [the peanut butter]") == [:unknown]
  expect problems_in("[half the sugar] [200 g sugar]") == [:unknown]
  expect problems_in("[salt] [half the salt]") == [:no_amount]
  expect problems_in("[1 cup brown sugar] [1 cup icing sugar] [the sugar]") == [:ambiguous(0, 1)]
}

// Some of these words end or begin with others, which mustn't make them match.
const name_words: List<Text> = ["nut", "walnut", "nutmeg", "oil"]

type Name = List<u8> where 1 <= it.size <= 4
type Names = List<Name> where 1 <= it.size <= 4

fn words_of(name: Name) -> List<Text> { name.map(at => copy name_words[at % name_words.size]) }

test "a portion comes from the exact name, or the only one that has its words, or from none" (
  drawn: Names,
) {
  var earlier = List<List<Text>>()
  for name in drawn { earlier.push_unique(words_of(name)) }
  method = earlier.map(name => "[100 g {name.join(" ")}]").join(" ")
  for start in 0..earlier[0].size {
    for end in start + 1..=earlier[0].size {
      run = earlier[0][start..end]
      fits =
        earlier.filter(name => any at in 0..name.size { name[at..].first_items(run.size) == run })
      meant = earlier.find_where(name => name == run) else if fits.size == 1 { 0 } else { none }

      pantry = followed("{method} [all the {run.join(" ")}]")
      expect pantry.batches.find_where(batch => not batch.takers.is_empty()) == meant
      expect if meant is none {
        pantry.flags is [Flag { problem: :ambiguous(..), .. }]
      } else {
        pantry.flags.is_empty()
      }
    }
  }
}

test "a word that says which kind isn't dropped to find another kind" {
  expect problems_in("[100 g salted butter] [all the unsalted butter]") == [:unknown]
  expect problems_in("[100 ml olive oil] [all the rapeseed oil]") == [:unknown]
}

test "a later mark may add what was done, but not the opposite of the name, nor a kind of seed" {
  done = each("salted", "smoked", "cooked", "peeled", "sweetened")
  before = each("", "chopped ")
  expect problems_in("[90 g nuts] [all the {before}{each("", "un")}{done} nuts]").is_empty()

  (earlier, later) =
    each((done, "un{done}"), ("un{done}", done), (done, "linseed"), (done, "seaweed"))
  expect problems_in("[90 g {earlier} nuts] [all the {before}{later} nuts]") == [:unknown]
}

test "the warm milk is the milk, but the cool milk isn't" {
  sheet = doubled(
    "Heat [200 ml milk].\nAdd [half the warm milk].\nAdd [half the cool milk].\n"
      + "Add [the remaining milk]."
  )
  expect step_text(sheet, 1) == "Add half the warm milk (200 ml)."
  expect step_text(sheet, 2) == "Add half the cool milk."
  expect step_text(sheet, 3) == "Add the remaining milk (200 ml)."
  expect said(sheet, with_steps: true)
    == ["Step 3: “half the cool milk” comes before any amount of cool milk."]
}
