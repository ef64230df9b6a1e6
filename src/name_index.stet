// Finds the ingredient that a name means, among those that the method has brought in so far.
import ./name_keys
import ./peppers
import ./problems { Problem }
import ./stand_ins

// Ingredients are numbered in the order that they're added. `by_word` has the keys that each word
// is in, so that a shortened name isn't tried against them all.
pub type NameIndex {
  pub readonly by_key: Map<Text, Size> = Map(),
  by_word: Map<Text, List<Text>> = Map(),
}
  claim every _, ingredient in @by_key { ingredient < @by_key.size }
  claim every key, _ in @by_key { is_indexed(key, @by_word) }

spec fn is_indexed(key: Text, by_word: Map<Text, List<Text>>) -> Bool {
  every word: Text {
    if key.parts(' ').has(word) { by_word.get(word) is some(keys) and keys.has(key) }
  }
}

spec fn fits_nothing(key: Text, by_key: Map<Text, Size>) -> Bool {
  not by_key.has(key) and every full, _ in by_key { not name_keys.is_run_of(key, full) }
}

// True if the ingredient has just this key, or is the vegetable whose singular it is.
pub spec fn is_named(key: Text, ingredient: Int, by_key: Map<Text, Size>) -> Bool {
  by_key.get(key) == ingredient
    or peppers.as_vegetable(key) is some(plural) and by_key.get(plural) == ingredient
}

// True if the ingredient has just this name, or else no other has the key or the words of it.
pub spec fn is_only_fit(key: Text, ingredient: Int, by_key: Map<Text, Size>) -> Bool {
  is_named(key, ingredient, by_key) or every full, other in by_key {
    if full == key or name_keys.is_run_of(key, full) { other == ingredient }
  }
}

pub fn NameIndex.new() -> NameIndex {
  claim result.by_key.is_empty()

  NameIndex {}
}

// Gives the next number to the ingredient that has this key.
pub fn NameIndex.add(edit self, key: Text) {
  proved require not @by_key.has(key)
  claim @by_key.size == (old @by_key).size + 1 and @by_key.get(key) == (old @by_key).size
  claim every other: Text {
    if other != key { @by_key.get(other) == (old @by_key).get(other) }
  }

  add_words(edit @by_word, key)
  @by_key[key] = @by_key.size
}

fn add_words(edit by_word: Map<Text, List<Text>>, key: Text) {
  claim is_indexed(key, by_word)
  claim every other: Text {
    if is_indexed(other, old by_word) { is_indexed(other, by_word) }
  }

  words = key.split(' ').list()
  for at, word in words {
    invariant every i in 0..at { by_word.get(words[i]) is some(keys) and keys.has(key) }
    invariant every earlier, keys in old by_word {
      by_word.get(earlier) is some(now) and keys.is_prefix_of(now)
    }

    // A word that's in the key twice mustn't make it fit twice.
    edit keys = by_word.get_or_insert(word, [])
    if keys.last() != key { keys.push(key) }
  }
}

// Finds the ingredient that a later mark means, though its name may have been shortened, or may
// say what's been done to it.
pub fn NameIndex.find(self, name: Str) -> Size {
  claim if succeeds { result < @by_key.size }
  claim if fails problem { problem is :misread(_) | :unknown | :ambiguous(..) }
  claim if succeeds { is_only_fit(name_keys.key(name), result, @by_key) }

  if stand_ins.is_stand_in(name) { fail Problem.misread(:stand_in) }

  written = name_keys.key(name)
  var key = copy written
  loop {
    invariant key == name_keys.key(name) or fits_nothing(name_keys.key(name), @by_key)

    if @find_by_key(key) is some(ingredient) {
      if key != written and @is_opposite_of(written, ingredient) { fail Problem.unknown }
      return ingredient
    }

    key = copy name_keys.without_treatment(key) else fail Problem.unknown
  }
}

fn NameIndex.is_opposite_of(self, key: Str, ingredient: Size) -> Bool {
  @by_key.any((full, known) => known == ingredient and name_keys.are_opposed(key, full))
}

// Returns none if the key fits no ingredient.
fn NameIndex.find_by_key(self, key: Text) -> Size? {
  claim if fails problem { problem is :ambiguous(..) }
  claim if succeeds {
    if result is some(found) {
      found < @by_key.size and is_only_fit(key, found, @by_key)
    } else {
      fits_nothing(key, @by_key)
    }
  }

  // "The pepper" is never taken for one if there are both.
  claim if @by_key.has(key) and peppers.as_vegetable(key) is some(plural) and @by_key.has(plural) {
    fails
  }

  match @candidates(key) {
    [] => none
    [only] => only
    [first, second, ..] => fail Problem.ambiguous(first, second)
  }
}

// Returns each ingredient that the key may mean. "Pepper" is the vegetable's exact name too, so
// only the spice can rival that.
fn NameIndex.candidates(self, key: Text) -> List<Size> {
  plural = peppers.as_vegetable(key) else return @fitting(key)
  if @by_key.get(plural) is some(vegetable)
      and not @by_key.has(key)
      and not @is_short_for_spice(key) {
    return [vegetable]
  }

  @fitting(plural) + @fitting(key)
}

fn NameIndex.is_short_for_spice(self, key: Text) -> Bool {
  @by_word.get("pepper") is some(keys)
    and keys.any(full => peppers.is_spice(full) and name_keys.is_short_for(key, full))
}

// An ingredient with just this key wins over those that it's short for.
fn NameIndex.fitting(self, key: Text) -> List<Size> {
  if @by_key.get(key) is some(ingredient) { [ingredient] } else { @shortened_to(key) }
}

// Returns the ingredients whose names this key is short for.
pub fn NameIndex.shortened_to(self, key: Text) -> List<Size> {
  claim every found in result { found < @by_key.size }
  claim every full, ingredient in @by_key {
    if name_keys.is_run_of(key, full) { result.has(ingredient) }
  }

  proof {
    prove every full, _ in @by_key {
      if name_keys.is_run_of(key, full) {
        @by_word.get(key.cut(' ').0) is some(keys) and keys.has(full)
      }
    } by {
      name_keys.run_has_first_word(key, full)
    }
  }

  keys = @by_word.get(key.cut(' ').0) else return []
  keys.filter_map(full => if name_keys.is_short_for(key, full) { @by_key.get(full) } else { none })
}
