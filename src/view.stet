// What the screen shows.
import extra/term_ui as ui
import ./app { App }

pub fn show(edit app: App, now: Moment) {
  ui.intercept_keys(event => {
    if event is :key(:char('c' | 'l'), :ctrl) { return false }
    app.handle(event, now)
    true
  })

  ui.label(app.draft.editor.text())
}
