// The colors that the screen's panels share.
import extra/tui { Style }
import ./notices { Notice }
import ./sheet { Sheet }

pub const muted = Style { dim: true }
pub const heading = Style { bold: true }
pub const ingredient = Style { color: :cyan, bold: true }

pub fn of_notice(notice: Notice) -> Style {
  Style { color: if notice.is_mistake { :red } else { :yellow } }
}

// Returns the style of each mark that has a notice. It's underlined, to show without colors too.
pub fn of_flagged_marks(sheet: Sheet) -> Map<Size, Style> {
  var flagged = Map<Size, Style>()
  for notice in sheet.notices {
    for mark in notice.marks {
      if notice.is_mistake or not flagged.has(mark) {
        flagged[mark] = Style { ..of_notice(notice), underline: true }
      }
    }
  }

  flagged
}
