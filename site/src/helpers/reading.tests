// Reading the card back from the page.
import math { tau }
import test_tabs { TestColor, css, role }
import ./viewer { Viewer }

// This is empty if there's no card.
pub fn name_on_card(seen: Viewer) -> Text { seen.tab.texts(css("aside h2")).join("") }

pub fn legend(seen: Viewer) -> List<Text> { seen.tab.texts(css(".legend li")) }

// Only a guided mother's card has a clock.
pub fn has_clock(seen: Viewer) -> Bool { seen.tab.count(role(:timer)) == 1 }

// The red, green and blue of her call, from 0 to 255.
pub fn color_on_card(seen: Viewer) -> List<F64> {
  stroke = seen.tab.attribute(css(".voice"), "stroke") else panic("it has no color")
  stroke.replace("rgb(", "").replace(")", "").split(' ').list().filter_map(part => part.to_float())
}

pub fn is_card_color(seen: Viewer, color: TestColor) -> Bool {
  [red, green, blue] = color_on_card(seen) else panic("it isn't a color")
  (red - F64(color.r)).abs() + (green - F64(color.g)).abs() + (blue - F64(color.b)).abs() < 6.0
}

// Each of the card's sixteen strokes, as its angle in radians and whether it's a dash.
pub fn beats_on_card(seen: Viewer) -> List<(F32, Bool)> {
  List.filled_by(16, k => {
    line = css(".voice line:nth-of-type({k + 1})")
    degrees =
      seen.tab.attribute(line, "transform")?.replace("rotate(", "").replace(")", "").to_float()
    half_length = seen.tab.attribute(line, "y2")?.to_float() else panic("it has no length")
    (F32(degrees else panic("it isn't turned")) / 360 * tau, half_length > 0.5)
  })
}
