// Settles marks such as "half sugar" and "half lemon". Only the earlier marks can tell that the
// first is a portion, and that the second is half of one more.
import ./name_keys
import ./peppers
import ./quantity { Quantity }
import ./recipe { Placed }

// The key of an earlier mark that has an amount, and whether that's a weight or a volume.
data Measured { key: Text, is_bulk: Bool }

pub fn settle(edit marks: List<Placed>) {
  if marks.all(placed => placed.mark.bare_share is none) { return }

  var earlier = List<Measured>()
  for edit placed in marks {
    edit mark = placed.mark
    if mark.bare_share is some(share) and is_bulk(name_keys.key(mark.name), earlier) {
      mark.meaning = if mark.twin is none {
        :portion(:of_total(share))
      } else {
        :misread(:unclear_amount)
      }

      (mark.amount_start, mark.amount_end, mark.twin) = (0, 0, none)
    } else if mark.amount() is some(amount) {
      earlier.push(Measured { key: mark.key(), is_bulk: is_weighed_or_poured(amount) })
    }
  }
}

// That holds for "1 stick (113 g) butter", but "1 lemon (100 g)" is still counted.
fn is_weighed_or_poured(amount: Quantity) -> Bool {
  first = amount.first().unit
  first.is_bulk() or not first.is_bare_count() and amount.at(:second).unit.is_bulk()
}

// Returns true if the latest amount with this name is a weight or a volume. A name may be shortened
// only to its end, so that half a lemon isn't taken from the lemon juice.
fn is_bulk(written: Text, earlier: [Measured]) -> Bool {
  var key = copy written
  loop {
    keys: List<Text> = [key, peppers.as_vegetable(key) else key]
    endings = keys.map(name => " {name}")
    found = earlier.last_where(measured => keys.has(measured.key))
      else earlier.last_where(measured => endings.any(ending => measured.key.ends_with(ending)))
    if found is some(measured) { return measured.is_bulk }

    key = copy name_keys.without_treatment(key) else return false
  }
}
