// The whole screen, and the keys that work all over it.
import extra/term_ui as ui
import ./app { App }
import ./side_view
import ./styles
import ./writing_view

const rows_per_page = 8

// This runs again after every key.
pub fn show(edit app: App) {
  ui.intercept_keys(event => {
    match event {
      :key(:page_up, :plain) => ui.scroll_by(side_view.shopping_list, -rows_per_page)
      :key(:page_down, :plain) => ui.scroll_by(side_view.shopping_list, rows_per_page)
      :key(:char('q'), :ctrl) => ui.quit()
      else => return false
    }

    true
  })

  ui.row(height: :fill, () => {
    writing_view.show(edit app)
    side_view.show(app)
  })

  ui.label(" Ctrl-Z undo   PgUp/PgDn list   Ctrl-Q quit", style: styles.muted)
}
