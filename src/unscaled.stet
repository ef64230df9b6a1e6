// Finds amounts in the words of a mark that a change of servings leaves alone. They only have to be
// noticed and not read, so this knows more ways to write one than `measure` does.
import unicode
import ./descriptions
import ./measure
import ./names
import ./numbers
import ./range_links
import ./units { Unit }
import ./wording { next_word }

type Term =
  | count    // 2, two, or the "half" of "half a lemon"
  | article  // a, an or another, which may or may not mean one
  | share    // a lone "half", as in "half lemon" or "half sliced"
  | bulk     // a weight or a volume
  | sticks
  | word(Text)  // in lower case, or a sign such as a comma

const joiners: List<Text> = ["plus", "and", "+", "&"]
const hedges: List<Text> = ["about", "roughly", "around", "approx", "approximately", "~", "."]

// These join the parts of one size, as in "150-200 g" or "150 g (5 oz)".
const size_links: List<Text> = range_links.read + ["/", "(", ")"]

// These follow a number that doesn't grow with the servings, as in "one at a time" or "3 x 2 cm".
const after_other_numbers: List<Text> =
  range_links.noticed + ["each", "per", "at", "by", "after", "x", "×", "in", "\"", "”"]

// These may come between a count and its name, as in "2 x 400 g tins" or "2 of the 6 oz steaks".
const name_links: List<Text> = ["x", "×", "of", "the", "remaining", "reserved"]

// `rest` is what follows the mark's first amount, which is in the unit `first`. If the mark has no
// amount of its own, `rest` is read as if it followed a bare count.
pub fn has_second_amount(first: Unit?, rest: Str) -> Bool {
  unit = first else units.item
  is_counted = first is not none and not unit.is_bulk()
  terms = read_terms(rest)
  name_start = if unit.is_bare_count() { find_name(terms) else 0 } else { 0 }
  for at, term in terms {
    is_added = follows(terms[..at], joiners)
    is_second = match term {
      :word(_) => false
      :sticks => true
      :count => is_added
        or at >= name_start and is_own_count(terms, at) and not counts_containers(unit, rest)
      :article => is_added
      :share => follows(terms[..at], ["plus", "+"])
      :bulk => not leads_to_each(terms[at + 1..])
        and (is_added or at >= name_start and not counts_containers(unit, rest))
    }

    if is_second or is_choice(terms, at, at < name_start, is_counted) { return true }
  }

  false
}

// Returns true if the count at `at` says how many there are, as in "potatoes (3-4)" or "1 onion or
// 2 shallots", and not how they're cut or shared out.
fn is_own_count(terms: [Term], at: Size) -> Bool {
  counts_things(terms, at) and follows(before_amount(terms, at), ["(", ",", "or"])
}

// Returns the terms that come before the one at `at`, or before the range that it ends.
fn before_amount(terms: [Term], at: Size) -> [Term] {
  is_top_of_range =
    terms[..at].last_items(2) is [:count, link] and link.is_one_of(range_links.noticed)
  terms[..if is_top_of_range { at - 2 } else { at }]
}

// Returns true if the term at `at` is the other half of a choice, even where a size may stand, as
// in "1 large or 2 small onions" or "1 can tomatoes or 400 g fresh".
fn is_choice(terms: [Term], at: Size, is_before_name: Bool, is_counted: Bool) -> Bool {
  if terms[at] is :word(_) { return false }

  (before, after) = (before_amount(terms, at), terms[at + 1..])
  is_described = after.first() is some(:word(next)) and descriptions.is_adjective(next)
  if not follows(before, ["or"]) {
    return terms[at] is :count
      and is_before_name
      and is_described
      and follows(before, ["(", ",", "/", "to"])
  }

  is_amount = match (terms[at], after) {
    (:count, [:bulk, ..] | [:word("x" | "×"), :bulk, ..]) => true
    (:count, [:word("x" | "×"), ..]) => is_before_name
    (:count, _) => counts_things(terms, at)
    (:article, _) => is_counted and (is_before_name or is_described)
    (:share, _) => is_counted and is_described
    // "400 g or 14 oz" is one size.
    else => before.last_where(
      term => term is not :word("or" | "," | "(") and not term.is_one_of(hedges)
    ) != :bulk
  }

  is_amount and not leads_to_each(after)
}

pub fn begins_with_count(text: Str) -> Bool {
  terms = read_terms(text)
  terms.first() == :count and counts_things(terms, 0)
}

fn counts_things(terms: [Term], at: Size) -> Bool {
  is_other_number = match terms.get(at + 1) {
    some(:word(next)) =>
      after_other_numbers.has(next) or units.is_length(next) or units.is_time_or_heat(next)
    some(:share) => true
    else => false
  }

  if is_other_number { return false }

  // In "half a pint" or "a quarter of a cup", it only begins a volume.
  terms[at..].first_where(term => term is not :count | :article | :share | :word("of")) != :bulk
}

// `rest` is what follows "the" or "the remaining". A number may be part of the name that it refers
// to, as in "the type 1 flour", but not in "the juice of 1 lemon".
pub fn reference_hides_amount(rest: Str) -> Bool {
  terms = read_terms(rest)
  has_second_amount(none, rest) or any at in 0..terms.size {
    terms[at] is not :word(_) and follows(terms[..at], ["of", "from"])
  }
}

// For a mark that doesn't begin with an amount, such as "juice of a lemon" or "eggs (2)".
pub fn hides_amount(words: Str) -> Bool {
  name = names.without_note(words)
  name.words().any(numbers.starts_number)
    or read_terms(name).any(term => term is :count | :bulk | :sticks)
    or reference_hides_amount(words)
    or has_count_as_note(read_terms(words))
    or read_terms(words) is [:word("up"), :word("to"), :count | :article, ..]
}

// That's "eggs (2)", "eggs, two large" or "salt, a pinch", but not "eggs, one at a time".
fn has_count_as_note(terms: [Term]) -> Bool {
  for at, term in terms {
    if term is not :count | :article or not follows(terms[..at], ["(", ","]) { continue }
    some(:word(next)) = terms.get(at + 1) else return true
    if next == ")" or descriptions.is_adjective(next) or units.named(next) is not none {
      return true
    }
  }

  false
}

fn Term.is_one_of(self, words: [Text]) -> Bool { self is :word(word) and words.has(word) }

// Returns true if the terms end with one of the words, but for an "about".
fn follows(before: [Term], words: [Text]) -> Bool {
  before.last_where(term => not term.is_one_of(hedges)) is some(last) and last.is_one_of(words)
}

// In "300 g (150 g each)", only the weight in the parentheses leads to "each".
fn leads_to_each(after: [Term]) -> Bool {
  end = after.find_where(term => term is :word(_) and not term.is_one_of(size_links))
    else return false
  between = after[..end]
  after[end] == :word("each")
    and between.count(term => term == :word("(")) <= between.count(term => term == :word(")"))
}

// Returns where the name begins, in the terms that follow a count.
fn find_name(terms: [Term]) -> Size? {
  var is_in_parentheses = false
  for at, term in terms {
    :word(word) = term else continue
    if word is "(" | ")" { is_in_parentheses = word == "(" }
    is_link = size_links.has(word) or name_links.has(word) or hedges.has(word)
    if not is_in_parentheses and not is_link and not descriptions.is_adjective(word) { return at }
  }

  none
}

// In "2 large cans of beans", the can is read as part of the name.
pub fn counts_containers(unit: Unit, rest: Str) -> Bool {
  if unit != units.item { return unit.is_container() }

  counted = unicode.lower(names.without_note(rest).cut_text(" of ").0.cut_text(" in ").0)
  counted.words().any(word => units.named(word) is some(named) and named.is_container())
}

fn read_terms(text: Str) -> List<Term> {
  lower = unicode.lower(units.without_food_words(text)).replace("half and half", "half-and-half")
  var terms = List<Term>(), rest = lower.trim_start()
  while not rest.is_empty() {
    (word, after_word) = read_word(rest)
    (term, after) = read_amount(rest) else (Term.word(word), after_word)
    terms.push(term)
    rest = after.trim_start()
  }

  terms
}

// Returns a word, or else one sign, and what follows it.
fn read_word(text: Str) -> (Str, Str) {
  if text.cut(' ') is (first, some(rest)) and descriptions.is_adjective(first) {
    return (first, rest)
  }

  letters = unicode.split_prefix_where(text, c => unicode.is_letter(c) or c.is_digit()).0
  word = if letters.is_empty() { text.first_chars(1) } else { letters }
  (word, text[word.size..])
}

fn read_amount(text: Str) -> (Term, Str)? {
  (word, after_word) = next_word(text)
  is_share = measure.share_size(word) is not none
  rest = if measure.read_count(text) is some((_, after_count)) {
    after_count
  } else if is_share or measure.is_number_word(word) or word == "another" {
    after_word
  } else {
    return none
  }

  if read_unit(rest.trim_prefix("-")) is some(found) { return found }

  number = text[..text.size - rest.size]
  term: Term = if is_no_count(number, rest) {
    :word(number)
  } else if word is "a" | "an" | "another" {
    :article
  } else if is_share and next_word(rest).0 is not "a" | "an" | "the" | "of" {
    :share
  } else {
    :count
  }

  (term, rest)
}

fn read_unit(text: Str) -> (Term, Str)? {
  if measure.read_filled_unit(text) is some((_, rest)) { return (:bulk, rest) }

  (first, after_first) = next_word(text)
  (word, rest) = if descriptions.is_unit_adjective(first) {
    next_word(after_first.trim_prefix("."))
  } else {
    (first, after_first)
  }

  if word is "stick" | "sticks" { return (:sticks, rest) }
  if units.is_weight_or_volume(word) { (:bulk, rest.trim_prefix(".")) } else { none }
}

// Returns true for a time, a temperature, a length or a percentage, and for a number that's part of
// a name, as in "00 flour", "five spice", "three-cheese blend" or "half-and-half".
fn is_no_count(number: Str, rest: Str) -> Bool {
  next = read_word(rest.trim_start().trim_prefix("-")).0
  if (number, next) is ("00", _) | ("five" | "5", "spice") | ("half", "fat") { return true }
  if numbers.starts_number(number) {
    return next == "%" or units.is_length(next) or units.is_time_or_heat(next)
  }

  is_longer_number = measure.is_number_word(next)
    or measure.share_size(next) is not none
    or rest.starts_with("-and-a")
  rest.starts_with("-") and not is_longer_number
}
