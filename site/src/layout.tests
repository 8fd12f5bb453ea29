// Checks that style.css keeps the panels out of the space that the camera keeps the marble in.
import test_tabs { BoundingBox, BrowserTab, css, wait }
import ./draw/camera { Camera }

pub const phones = [(320, 568), (360, 640), (390, 700), (568, 320), (667, 375), (800, 370)]
pub const desktops = [(641, 561), (768, 1024), (1280, 720), (1920, 1080)]

// Every panel, and each of these other parts, has to be inside the window, apart from the others,
// and out of the marble's space.
pub fn check_panels(tab: BrowserTab, sizes: [(Int, Int)], parts: Str) {
  for (width, height) in sizes {
    tab.resize(width, height)
    wait(100ms)
    (from, to) = Camera { width: F64(width), height: F64(height) }.open_space()
    open = BoundingBox { x: from.x, y: from.y, width: to.x - from.x, height: to.y - from.y }
    panels = tab.bounding_boxes(css(".panel, .spin-controls > *, {parts}"))
    for index, panel in panels {
      expect panel.x >= 0.0 and panel.x + panel.width <= F64(width)
      expect panel.y >= 0.0 and panel.y + panel.height <= F64(height)
      expect not panel.overlaps(open) and not panels[..index].any(other => other.overlaps(panel))
    }

    expect not tab.overflows_horizontally(css(".panel, .notices"))
  }
}
