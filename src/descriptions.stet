// The words that describe a food or a measure. Each list answers its own question, so a word goes
// in each one where the answer is yes, and "warm", "large" and "good" are in two. Words such as
// "chopped" are in preparation.stet. Only `is_adjective` takes a word that isn't in lower case.
import ./wording { word_set }

// Does it describe the food wherever it stands? Then a name doesn't end at a comma or a "to" after
// it, as in "medium to large eggs". It may also come before a size, as in "2 large (6 oz) steaks",
// show that a count is half of a choice, as in "1 large or 2 small", or follow the noun, as in
// "eggs large".
const adjectives = word_set(
  "large small medium big extra mini jumbo thick thin whole fresh frozen ripe lean "
    + "boneless skinless bone-in skin-on free-range"
)

pub fn is_adjective(word: Str) -> Bool { adjectives.has(word.lower_ascii()) }

// Does it describe the food only by coming before it? After it, one of these may begin any note, as
// in "milk, warm" or "cheddar, a good one". They keep a name going as adjectives do, as in "cold,
// unsalted butter", and do nothing else, so "2 cold (6 oz) chops" is flagged. No adjective needs to
// be here too.
const qualities = word_set(
  "cold cool warm hot lukewarm ice-cold plain good good-quality organic ready extra-large "
    + "firm raw salted unsalted"
)

pub fn is_quality(word: Str) -> Bool { qualities.has(word) }

// May a later mark add it to a name, to say what's been done since? So "the warm milk" finds the
// milk, but "the cool milk" doesn't. Any word that `is_participle` may be added too.
pub fn is_treatment(word: Str) -> Bool {
  is_participle(word) or word is "pureed" | "sauteed" | "beaten" | "warm" | "hot" | "cold"
}

// Does it make a spoon or a cup a measure of its own, as in "1 heaped tbsp"? These keep a name
// going too.
pub fn is_fill(word: Str) -> Bool {
  word is "heaped" | "heaping" | "level" | "rounded" | "scant" | "generous" | "packed"
}

// May it come between a number and its unit, as in "a good pint" or "8 fl. oz"? That only lets a
// second amount be noticed and flagged. Fills count without being here.
pub fn is_unit_adjective(word: Str) -> Bool {
  is_fill(word)
    or word is "good" | "full" | "large" | "small" | "more" | "extra" | "us" | "metric" | "fl"
      | "fluid"
}

pub fn is_participle(word: Str) -> Bool {
  word.size > 4 and word.ends_with("ed") and not word.ends_with("eed")
}
