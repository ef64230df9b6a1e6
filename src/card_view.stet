// The recipe as a cook reads it, for the chosen servings.
import extra/term_ui as ui
import extra/tui { Run, Style }
import ./method { Span }
import ./sheet { Sheet }
import ./styles

// The list has the heading, then the steps, and then every notice, since the side panel may have
// room for only some of them.
pub fn show(sheet: Sheet) {
  flagged = styles.of_flagged_marks(sheet)
  ui.panel("Card", width: :fill, height: :fill, () => {
    ui.scroll_list("card", 1 + sheet.steps.size + sheet.notices.size, at => {
      if at == 0 {
        show_heading(sheet)
      } else if sheet.steps.get(at - 1) is some(spans) {
        show_step("{at}".pad_start(max("{sheet.steps.size}".size, 2)), spans, flagged)
      } else {
        notice = sheet.notices[at - 1 - sheet.steps.size]
        ui.column(padding: (3, 0), () => ui.text(notice.text(), style: styles.of_notice(notice)))
      }
    })
  })
}

fn show_heading(sheet: Sheet) {
  ui.column(padding: (3, 0), () => {
    if sheet.title is some(title) { ui.text(title, style: styles.heading) }
    if sheet.yield_line is some(line) { ui.text(line, style: styles.ingredient) }
    ui.label("")
  })
}

fn show_step(number: Str, spans: [Span], flagged: Map<Size, Style>) {
  runs = spans.map(span => Run {
    text: span.text_to_wrap(),
    style: if span.mark is some(mark) {
      flagged.get(mark) else styles.ingredient
    } else {
      Style {}
    },
  })

  ui.row(gap: 1, () => {
    ui.label(number, style: styles.muted, width: :fixed(number.size))
    ui.styled_text(runs, width: :fill)
  })

  ui.label("")
}
