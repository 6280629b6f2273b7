// Where style.css has put the panels, in CSS pixels. The camera and the arrows both go by this.
import page { Rect }
import shading { vec2 }
import ./clearing { Clearing }
import ./edge { Box }

// The footer can't be seen. It's the room that the hint and the tools are centered in.
pub data Layout {
  title: Rect? = none,
  card: Rect? = none,
  hint: Rect? = none,
  tools: Rect? = none,
  footer: Rect? = none,
}

// The panels as they were last drawn, so a card that has just opened is missing for one frame.
pub fn Layout.measure() -> Layout {
  Layout {
    title: page.rect("header"),
    card: page.rect("aside"),
    hint: page.rect(".hint"),
    tools: page.rect(".tools"),
    footer: page.rect("footer"),
  }
}

// Where a family can be framed. In a short window, the card is beside the footer. In any other,
// it's above it, and reaches lower than the title.
pub fn Layout.clearing(self) -> Clearing {
  card = @card else return :whole
  footer = @footer else return :whole
  if footer.x + footer.width > card.x {
    :band(F32(card.y + card.height), F32(footer.y))
  } else {
    :corner(vec2(F32(card.x), F32(footer.y)))
  }
}

// What an arrow has to keep off. The title has no size while it gives way to the card.
pub fn Layout.boxes(self) -> List<Box> {
  [@title, @card, @hint, @tools]
    .filter_map(rect => rect)
    .filter(rect => rect.width > 0.0)
    .map(rect => Box {
      left: rect.x.floor().to_int_clamped(),
      top: rect.y.floor().to_int_clamped(),
      right: (rect.x + rect.width).ceil().to_int_clamped(),
      bottom: (rect.y + rect.height).ceil().to_int_clamped(),
    })
}
