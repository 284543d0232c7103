// What the screen shows, and what each key does.
import extra/term_ui as ui
import ./export { Track }
import ./lengths

pub fn show(tracks: [Track]) {
  ui.scroll_list("tracks", tracks.size, at => {
    ui.label("{tracks[at].title}  {lengths.format(tracks[at].seconds)}")
  })

  if ui.is_pressed(:char('q'), help: "quit") { ui.quit() }
  ui.key_help()
}
