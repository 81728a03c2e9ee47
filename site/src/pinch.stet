// Follows how far a pinch has enlarged the page. A page can't reliably undo that, so the climb is
// shrunk to fit the part that's left on the screen.
import browser

// The part of the page that's on the screen: its top left corner, and its share of the page's
// width.
pub data Part { left: F64 = 0.0, top: F64 = 0.0, share: F64 = 1.0 }

pub var on_screen = Part {}

// A listener lasts as long as the element whose `on.mount` added it.
pub fn follow() {
  viewport = window.visual_viewport else return
  measure(viewport)
  viewport.on_resize(_ => measure(viewport))
  viewport.on_scroll(_ => measure(viewport))
}

fn measure(viewport: VisualViewport) {
  @on_screen = Part {
    left: viewport.offset_left,
    top: viewport.offset_top,
    share: 1.0 / viewport.scale,
  }
}
