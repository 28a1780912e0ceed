// What the screen shows, and what each key does.
import extra/term_ui as ui
import ./station { Station }
import ./units { level_text, volume_text }

pub fn show(station: Station) {
  ui.panel(station.name, height: :fill, () => {
    ui.label("Holds {volume_text(station.room(0))} up to {level_text(station.overflow)}")
  })

  if ui.is_pressed(:char('q'), help: "quit") { ui.quit() }
  ui.key_help()
}
