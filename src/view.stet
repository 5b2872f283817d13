// What the screen shows, and what each key does.
import extra/term_ui as ui
import ./app { App }
import ./night
import ./scene

pub fn show(edit app: App) {
  ui.label("A Chair Steps Out  {night.time_after(app.night.minutes)}")
  ui.canvas((edit frame) => scene.draw(edit frame, app))
  if ui.is_pressed(:escape, help: "quit") { ui.quit() }
  ui.key_help()
}
