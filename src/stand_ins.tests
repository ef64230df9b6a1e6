import ./helpers { doubled, listed, said, step_text }

test "the rest needs the ingredient's name" {
  words = each("the rest", "the other half")
  expect said(doubled("Weigh [200 g sugar]. Add [half the sugar], then [{words}].")) == [
    "200 g of the sugar is left over, and never used.",
    "“{words}” needs the ingredient's name.",
  ]
}

// Their names have words that a mark with no name might be mistaken for.
const half_used = "[200 g sugar] [100 g pecan halves] [1 cup half fat milk] [half the sugar]"

// True if the mark leaves the list as it was, reads as `shown` and is told to name its ingredient.
fn needs_name(step: Str, shown: Str) -> Bool {
  (sheet, plain) = (doubled("{half_used} {step}"), doubled(half_used))
  sheet.items == plain.items
    and step_text(sheet).contains(" {shown}")
    and said(sheet) == said(plain) + ["“{shown}” needs the ingredient's name."]
}

test "a part with no name takes nothing, buys nothing and is told why" {
  part = each(
    "The Rest",
    "the remainder",
    "the remaining",
    "the others",
    "the other two",
    "the other half",
    "the second half",
    "the reserved half",
    "the melted half",
    "the last third",
    "the remaining two thirds",
    "the other three quarters",
    "the other three-quarters",
    "half",
    "a third",
    "half the rest",
    "1/2 of the rest",
    "the rest of it",
    "half of them",
    "what's left",
  )
  words = part + each("", ", sifted", " finely chopped", " for the top")
  expect needs_name("[{words}]", words) and needs_name("Set [{words}] aside.", words)
}

test "a measured part with no name is still scaled" {
  whole = each("the rest", "it", "the other half")
  expect needs_name("[50 g of {whole}]", "100 g of {whole}")
  expect needs_name("[two of {whole}]", "4 of {whole}")
  expect doubled("{half_used} [a spoonful of the rest]").items == doubled(half_used).items
}

test "halves and quarters may be what an earlier name is shortened to" {
  pieces = each("halves", "quarters")
  which = each("the remaining", "the other 2", "half the", "two of the")
  sheet = doubled("[4 peach {pieces}] [2 of the {pieces}] [{which} {pieces}]")
  expect listed(sheet) == ["8 peach {pieces}, divided"] and said(sheet).is_empty()
}

test "a name that's only preparation, or a time, is no stand-in" {
  expect step_text(doubled("[1 tsp dried] [all the dried]")) == "2 tsp dried all the dried (2 tsp)"
  expect said(doubled("[a second]"))[0].contains("is a time")
}
