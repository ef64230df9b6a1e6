// Which names are of eggs, whose counts are rounded to whole numbers.
import ./descriptions
import ./nouns { looks_plural, singular }

// Returns true if the thing that's counted is an egg, a yolk or an egg white.
pub fn counts_eggs(name: Str) -> Bool {
  lower = name.lower_ascii()
  if not lower.contains("egg") and not lower.contains("yolk") { return false }

  words = lower.split(' ').list()
  noun = nouns.find(words) else return false
  for at in 0..=noun {
    // What follows the eggs may have been taken for the noun, as in "eggs room temperature".
    is_counted = words[at + 1..=noun].all(
      word => descriptions.is_adjective(word) or descriptions.is_participle(word)
    ) or looks_plural(words[at]) and not looks_plural(words[noun])
    if is_counted and is_egg(words, at) { return true }
  }

  false
}

// A white may be a leek's, so it needs its "egg", as in "egg white" or "white of egg".
fn is_egg(words: [Str], at: Size) -> Bool {
  match last_parts(words[..=at]) {
    [.., "egg" | "yolk" | "eggwhite" | "eggyolk"] | [.., "egg", "white"] => true
    [.., "white"] => words.get(at + 1) == "of" and is_of_eggs(words[at + 2..])
    else => false
  }
}

fn is_of_eggs(words: [Str]) -> Bool {
  nouns.find(words) is some(at) and singular(words[at]) == "egg"
}

// Returns the singulars of the last two words, which are split at any hyphen.
fn last_parts(words: [Str]) -> List<Text> { words.last_items(2).join("-").split('-').map(singular) }
