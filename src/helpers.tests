// What the tests share: types to draw numbers from, and ways to make a sheet and read it back.
import ./card
import ./fraction { Fraction }
import ./measure { Measure }
import ./recipe { Servings }
import ./sheet { Sheet }

pub type UpToEleven = u8 where 1 <= it <= 11
pub type UpToTwelve = u8 where 1 <= it <= 12
pub type UpTo255 = u8 where it > 0

pub fn measure_in(text: Str) -> Measure { (measure.read(text) else panic("it's a measure")).0 }

pub fn amount_in(text: Str) -> Fraction { measure_in(text).amount }

// Returns the sheet of a method that's written for 4.
pub fn for_servings(method: Str, servings: Servings) -> Sheet {
  Sheet.new(recipe.read("Serves 4\n{method}"), servings)
}

pub fn doubled(method: Str) -> Sheet { for_servings(method, 8) }

pub fn step_text(sheet: Sheet, at: Size = 0) -> Text {
  sheet.steps[at].map(span => span.text()).join("")
}

pub fn to_buy(sheet: Sheet) -> Text {
  sheet.items.filter(item => item.is_bought).map(item => item.text()).join("; ")
}

// Returns the lines of the card's list, which say what's divided.
pub fn listed(sheet: Sheet) -> List<Text> {
  card.write(sheet).lines().filter_map(line => line.strip_prefix("- ").map(entry => copy entry))
}

// Returns the amounts that the side panel gives below the first item.
pub fn parts_shown(sheet: Sheet) -> List<Text> {
  sheet.items[0].parts.map(part => copy part.amount)
}

// Returns the notices. With their steps, they begin as in "Step 2: ".
pub fn said(sheet: Sheet, with_steps: Bool = false) -> List<Text> {
  sheet.notices.map(notice => if with_steps { notice.text() } else { copy notice.message })
}
