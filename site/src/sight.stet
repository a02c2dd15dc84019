// Brings a control that's reached by the keys out from under the slip or the left-hand page. One
// that's in full sight stays put, as it wouldn't with a scroll margin for the slip.
import browser
import page

// This many pixels are left beneath the control.
const room = 16.0

// A slider's focus ring reaches this far beyond it. It gets more room, since it stays put as a new
// weight makes the slip taller.
const slider_ring = 4.0
const slider_room = 48.0

pub fn follow_the_key(key: Str) {
  if key == "Tab" { uncover(":focus") }
  if key.starts_with("Arrow") { uncover(".scores :focus") }
}

pub fn follow_the_typing() { uncover(".blank :focus") }

fn uncover(selector: Str) {
  element = document.query_selector(selector) else return
  element.scroll_into_view(block: :nearest, inline: :nearest)
  control = element.get_bounding_client_rect()
  covers = [".slip", ".foot .warnings"].filter_map(cover => page.rect(cover))
  in_the_way = covers.filter(it => it.x < control.x + control.width and control.x < it.x + it.width)
  top = in_the_way.map(cover => cover.y).min() else return
  (ring, beneath) = if element.matches(".weight input") {
    (slider_ring, slider_room)
  } else {
    (0.0, room)
  }

  hidden = control.y + control.height + ring - top
  if hidden > 0.0 { window.scroll_by(top: hidden + beneath, behavior: :instant) }
}
