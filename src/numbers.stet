// Numbers as cooks write them, such as 2, 1.5, 1 1/2 and 1½.
import big { Nat }
import system
import ./fraction { Fraction }

data Glyph { text: Text, top: u64, bottom: u64 }

const glyphs: List<Glyph> = [
  Glyph { text: "½", top: 1, bottom: 2 },
  Glyph { text: "⅓", top: 1, bottom: 3 },
  Glyph { text: "⅔", top: 2, bottom: 3 },
  Glyph { text: "¼", top: 1, bottom: 4 },
  Glyph { text: "¾", top: 3, bottom: 4 },
  Glyph { text: "⅙", top: 1, bottom: 6 },
  Glyph { text: "⅚", top: 5, bottom: 6 },
  Glyph { text: "⅛", top: 1, bottom: 8 },
  Glyph { text: "⅜", top: 3, bottom: 8 },
  Glyph { text: "⅝", top: 5, bottom: 8 },
  Glyph { text: "⅞", top: 7, bottom: 8 },
]

// These are read but never written, since 1.2 kg is plainer than 1⅕ kg.
const rare_glyphs: List<Glyph> = [
  Glyph { text: "⅕", top: 1, bottom: 5 },
  Glyph { text: "⅖", top: 2, bottom: 5 },
  Glyph { text: "⅗", top: 3, bottom: 5 },
  Glyph { text: "⅘", top: 4, bottom: 5 },
  Glyph { text: "⅐", top: 1, bottom: 7 },
  Glyph { text: "⅑", top: 1, bottom: 9 },
  Glyph { text: "⅒", top: 1, bottom: 10 },
]

const all_glyphs: List<Glyph> = glyphs + rare_glyphs

const digits = ascii_set("0123456789")

// Returns true if the text begins as a number does, even one that can't be read, such as 1/0.
pub fn starts_number(text: Str) -> Bool {
  read_digits(text.trim_prefix(".")) is not none or read_glyph(text) is not none
}

// Reads the number at the start of the text, and returns it with the text that follows it.
pub fn read(text: Str) -> (Fraction, Str)? {
  if read_fraction(text) is some(found) { return found }
  if read_decimal(text) is some(found) { return found }

  (whole, rest) = try read_digits(text)
  if read_fraction(rest.trim_start().trim_prefix("-")) is some((part, after))
      and part.is_below(Fraction.of(1)) {
    return (Fraction.whole(whole).plus(part), after)
  }

  (Fraction.whole(whole), rest)
}

fn read_digits(text: Str) -> (Nat, Str)? {
  end = text.bytes.skip(0, digits)
  (try Nat.parse_decimal(text[..end], system.no_limit), text[end..])
}

fn read_glyph(text: Str) -> (Fraction, Str)? {
  glyph = try all_glyphs.first_where(each_glyph => text.starts_with(each_glyph.text))
  (Fraction.of(glyph.top, glyph.bottom), text[glyph.text.size..])
}

fn read_fraction(text: Str) -> (Fraction, Str)? {
  if read_glyph(text) is some(found) { return found }

  (top, slash) = try read_digits(text)
  (bottom, rest) = try read_digits(try slash.strip_prefix("/"))
  if bottom.is_zero() { none } else { (Fraction.new(top, bottom), rest) }
}

fn read_decimal(text: Str) -> (Fraction, Str)? {
  (whole, point) = read_digits(text) else (Nat.zero(), text)
  places = try point.strip_prefix(".")
  (part, rest) = try read_digits(places)
  scale = Nat.from_u64(10).pow(places.size - rest.size)
  (Fraction.new(whole.mul(scale).add(part), scale), rest)
}

// Writes the number exactly, with no rounding.
pub fn write(number: Fraction) -> Text {
  (whole, part) = number.split()
  if part.is_zero() { return whole.decimal() }

  leading = if whole.is_zero() { "" } else { whole.decimal() }
  if glyphs.first_where(each_glyph => Fraction.of(each_glyph.top, each_glyph.bottom) == part)
      is some(glyph) {
    return leading + glyph.text
  }

  thousandths = part.times(Fraction.of(1000))
  if thousandths.is_whole() {
    return "{whole.decimal()}.{thousandths.top.decimal().pad_start(3, '0')}".without_trailing_zeros()
  }

  "{leading} {part.top.decimal()}/{part.bottom.decimal()}".trim_start()
}

// Returns true for a whole number, or one that ends in halves, thirds or quarters.
pub fn is_friendly(number: Fraction) -> Bool {
  number.bottom.to_u64() is some(bottom) and bottom <= 4
}
