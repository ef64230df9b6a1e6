// Kitchen units, and which of them can be converted to which.
import unicode

// Spoons and cups are the metric ones, of 5, 15 and 240 ml. A `counted` unit, such as a clove or a
// pint, is never converted: pints differ from one country to the next. Nor is a `filled` one,
// such as a heaped tablespoon.
pub type Family = grams | millilitres | spoons | ounces | counted | filled

// `size` is in the family's base unit, which is the gram, the millilitre, the ounce or one item.
pub data Unit { singular: Text, plural: Text, family: Family = :counted, size: u64 = 1 }

pub const gram = Unit { singular: "g", plural: "g", family: :grams }
pub const kilogram = Unit { singular: "kg", plural: "kg", family: :grams, size: 1000 }
pub const millilitre = Unit { singular: "ml", plural: "ml", family: :millilitres }
const centilitre = Unit { singular: "cl", plural: "cl", family: :millilitres, size: 10 }
const decilitre = Unit { singular: "dl", plural: "dl", family: :millilitres, size: 100 }
pub const litre = Unit { singular: "litre", plural: "litres", family: :millilitres, size: 1000 }
pub const teaspoon = Unit { singular: "tsp", plural: "tsp", family: :spoons, size: 5 }
pub const tablespoon = Unit { singular: "tbsp", plural: "tbsp", family: :spoons, size: 15 }
pub const cup = Unit { singular: "cup", plural: "cups", family: :spoons, size: 240 }
pub const ounce = Unit { singular: "oz", plural: "oz", family: :ounces }
pub const pound = Unit { singular: "lb", plural: "lb", family: :ounces, size: 16 }

// The unit of a bare count, as in "2 eggs".
pub const item = Unit { singular: "", plural: "" }

const counted_words = "bag block bottle bulb bunch can clove cube dash drop gallon glass handful "
  + "head jar knob pack packet piece pinch pint quart rasher sachet sheet slice splash sprig "
  + "stalk stick tin"

// These are weights and volumes too, though `named` treats them as counts, or doesn't know them.
const other_weights_and_volumes = "mg milligram milligrams gr gm gms gramme grammes kgs mls floz "
  + "pint pints pt quart quarts qt gallon gallons tbl tblsp dessertspoon dessertspoons teaspoonful "
  + "teaspoonfuls tablespoonful tablespoonfuls cupful cupfuls"

// These are measures only when they're filled, as in "1 heaped spoon".
const other_spoons = "spoon spoonful dessertspoon teaspoonful tablespoonful cupful"

const time_and_heat_words = "second seconds sec secs s minute minutes min mins m hour hours hr hrs "
  + "h day days week weeks night nights fortnight fortnights month months year years "
  + "degree degrees deg c f celsius centigrade fahrenheit fan oven gas"

// Returns the unit that has this name, which is in lower case.
pub fn named(word: Str) -> Unit? {
  match word {
    "g" | "gram" | "grams" => gram
    "kg" | "kilo" | "kilos" | "kilogram" | "kilograms" => kilogram
    "ml" | "millilitre" | "millilitres" | "milliliter" | "milliliters" => millilitre
    "cl" => centilitre
    "dl" => decilitre
    "l" | "litre" | "litres" | "liter" | "liters" => litre
    "tsp" | "tsps" | "teaspoon" | "teaspoons" => teaspoon
    "tbsp" | "tbsps" | "tbs" | "tablespoon" | "tablespoons" => tablespoon
    "cup" | "cups" => cup
    "oz" | "ounce" | "ounces" => ounce
    "lb" | "lbs" | "pound" | "pounds" => pound
    "fl oz" | "mg" | "cm" | "dozen" => Unit { singular: word, plural: word }
    else => counted_unit(word, counted_words)
  }
}

fn counted_unit(word: Str, singulars: Str) -> Unit? {
  for singular in singulars.words() {
    plural = if singular.ends_with("h") or singular.ends_with("s") {
      "{singular}es"
    } else {
      "{singular}s"
    }

    if word == singular or word == plural { return Unit { singular, plural } }
  }

  none
}

// Returns the spoon or the cup that `word` names, as a unit of its own that begins with `fill`.
pub fn filled(fill: Str, word: Str) -> Unit? {
  plain = if named(word) is some(unit) and unit.family is :spoons {
    unit
  } else {
    try counted_unit(word, other_spoons)
  }

  Unit { singular: "{fill} {plain.singular}", plural: "{fill} {plain.plural}", family: :filled }
}

pub fn is_length(word: Str) -> Bool {
  word is "mm" | "cm" | "inch" | "inches"
    or word.trim_suffix("s") is "centimetre" | "centimeter" | "millimetre" | "millimeter"
}

pub fn is_weight_or_volume(word: Str) -> Bool {
  other_weights_and_volumes.words().has(word)
    or named(word) is some(unit) and unit.family is not :counted
}

pub fn is_time_or_heat(text: Str) -> Bool {
  lower = unicode.lower(text)
  ["°", "º", "℃", "℉"].any(sign => text.contains(sign))
    or unicode
      .split_where(lower, c => not unicode.is_letter(c) and c is not '\'' | '’')
      .any(word => time_and_heat_words.words().has(word))
}

// Drops each word of time or heat that describes the word after it, as in "oven chips", "oven-ready
// sheets" or "day-old rolls".
pub fn without_food_words(text: Str) -> Text {
  words = text.split(' ').list()
  var kept = List<Str>()
  for at, word in words {
    if at == words.size - 1 or not describes_food(word) { kept.push(word) }
  }

  kept.join(" ")
}

fn describes_food(word: Str) -> Bool {
  lower = word.lower_ascii()
  (lower.cut('-').0 == "oven" or lower.ends_with("-old"))
    and lower.chars.all(c => unicode.is_letter(c) or c == '-')
}

// Returns true if this way to spell the unit has a plural, as "gram" has but "g" hasn't.
pub fn Unit.takes_ending(self, spelling: Str) -> Bool {
  spelling is not "l" | "tbs" and (spelling != @singular or spelling != @plural)
}

pub fn Unit.is_bare_count(self) -> Bool { self == item or @singular == "dozen" }

// Returns true for a weight or a volume.
pub fn Unit.is_bulk(self) -> Bool {
  @family is not :counted or @singular == "fl oz" or is_weight_or_volume(@singular)
}

// Returns true for a unit that's sold in a size, as in "1 can tomatoes (400 g)".
pub fn Unit.is_container(self) -> Bool {
  @singular is "can" | "tin" | "jar" | "bottle" | "bag" | "pack" | "packet" | "sachet" | "block"
}

// Returns true for a unit that's judged by eye, where 1¾ would be no better than 2.
pub fn Unit.is_rough(self) -> Bool {
  @singular is "pinch" | "dash" | "drop" | "splash" | "knob" | "handful"
}

// Returns true for a measure that has no smaller unit to move to, so that it needs finer fractions
// than an egg does.
pub fn Unit.is_finely_divided(self) -> Bool {
  @family is :filled or @singular is "fl oz" | "pint" | "quart" | "gallon" | "stick" | "dozen"
}

// Returns true if amounts in the two units can be added, or one taken from the other.
pub fn Unit.converts_to(self, other: Unit) -> Bool {
  match @family {
    :millilitres | :spoons => other.family is :millilitres | :spoons
    :grams | :ounces => other.family == @family
    :counted | :filled => self == other
  }
}
