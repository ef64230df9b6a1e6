// The editor, which shows the method as it's written, with each step's number in the margin.
import extra/term_ui as ui
import extra/tui { Frame, Run, StyledRange }
import ./app { App }
import ./draft { Draft }
import ./styles

pub fn show(edit app: App) {
  title = if app.has_changes() { "Method (not saved)" } else { "Method" }
  ui.panel(title, width: :fill, height: :fill, () => ui.with_size((columns, height) => {
    margin = max("{app.draft.recipe.steps.size}".size, 2) + 1
    width = max(columns - margin, 2)
    ui.on_event(event => app.type_event(event, width))

    ui.canvas((edit frame) => {
      (rows, (cursor_column, cursor_row)) = app.editor.rows(width)
      app.scroll_to(cursor_row, rows.size, height)
      draw_rows(edit frame, rows, app.top_row, margin, app.draft)
      frame.cursor = (margin + cursor_column, cursor_row - app.top_row)
    })
  }))
}

fn draw_rows(edit frame: Frame, rows: [List<Run>], top_row: Size, margin: Size, draft: Draft) {
  ranges = mark_ranges(draft)
  var offset: Size = 0, line = 0, starts_line = true
  for at, runs in rows.first_items(top_row + frame.rows) {
    text = runs.map(run => copy run.text).join("")
    if at >= top_row {
      step = draft.recipe.steps.find_where(written => written.line == line)
      if starts_line and step is some(number) {
        frame.put(0, at - top_row, "{number + 1}".pad_start(margin - 1), styles.muted)
      }

      // The lines that aren't steps are the title and the servings.
      styled = if step is none {
        [Run { text, style: styles.heading }]
      } else {
        tui.styled_runs(text, ranges, offset)
      }

      frame.put_row(margin, at - top_row, styled)
    }

    offset += text.size
    starts_line = text.ends_with("\n")
    if starts_line { line += 1 }
  }
}

fn mark_ranges(draft: Draft) -> List<StyledRange> {
  flagged = styles.of_flagged_marks(draft.sheet.value)
  List.filled_by(draft.recipe.marks.size, at => {
    placed = draft.recipe.marks[at]
    StyledRange {
      start: placed.start,
      end: placed.end,
      style: flagged.get(at) else styles.ingredient,
    }
  })
}
