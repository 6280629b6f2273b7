// Where things lie in the window, in pixels.
import test_tabs { BoundingBox, BrowserTab, css }
import ../edge { Box, Pixel }
import ./viewer { Viewer }

pub fn panels(tab: BrowserTab) -> List<BoundingBox> {
  tab.bounding_boxes(css("header, aside, .hint, .tools"))
}

pub fn window_box(seen: Viewer) -> BoundingBox {
  BoundingBox { x: 0.0, y: 0.0, width: F64(seen.lens.window.x), height: F64(seen.lens.window.y) }
}

pub fn is_inside(inner: BoundingBox, outer: BoundingBox) -> Bool {
  outer.x <= inner.x
    and inner.x + inner.width <= outer.x + outer.width
    and outer.y <= inner.y
    and inner.y + inner.height <= outer.y + outer.height
}

// Whether there are four pixels between a box and an arrow whose middle is there.
pub fn is_apart(at: Pixel, box: Box) -> Bool {
  max(box.left - (at.x + 24), at.x - 24 - box.right) >= 4
    or max(box.top - (at.y + 24), at.y - 24 - box.bottom) >= 4
}
