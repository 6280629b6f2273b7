// Marks for the family that's being followed: what she remembers, and what only the viewer knows.
import gpu
import graphics { RenderPass }
import shading { Quad, Rgb, Rgba, Vec2, sin, smoothstep, srgb, white }
import ../colony/mother { Mother }
import ../colony/seeking
import ../colony/world { World }
import ../rules/family { Family }
import ./light { Shot }
import ./rings

pub const gold: Rgb = srgb(0xffd24d)
const half_line: F32 = 0.028

type Shape = circle | diamond | cross | earshot

data Marker { shape: Shape, at: Vec2, radius: F32, color: Rgb }

pub fn draw(edit pass: RenderPass, colony: World, id: Family, shot: Shot) {
  pass.draw_quads(
    gpu.Buffer.of(of_family(colony, id, shot.time)),
    :premultiplied,
    marker => Quad.square(marker.at, marker.radius + 0.25),
    (pixel, marker) => marker.color_at(pixel.position_2d(), shot),
  )
}

fn of_family(colony: World, id: Family, time: F32) -> List<Marker> {
  // While she's guided, the only pups that are marked are strangers whom she has ruled out.
  claim if colony.mothers.guided() == id {
    every mark in result {
      colony.mothers.find(id) is some(one) and mark.is_known_to(one, colony)
    }
  }

  var marks = List<Marker>()
  is_with_pup = colony.mothers.find(id) is some(one) and one.is_with_pup()
  if not is_with_pup and not colony.mothers.is_pup_secret(id) {
    marks.push(Marker {
      shape: :circle,
      at: colony.pups.all[id].body.at,
      radius: 0.55,
      color: gold * (1 + sin(time * 4) * 0.2),
    })
  }

  parent = colony.mothers.find(id) else return marks
  marks.push(Marker { shape: :circle, at: parent.body.at, radius: 1.1, color: rings.color_of(id) })
  if is_with_pup or parent.errand == :leaving { return marks }

  for at in parent.guidance?.calls else [] {
    marks.push(Marker { shape: :earshot, at, radius: seeking.earshot, color: rings.color_of(id) })
  }

  marks.push(Marker { shape: :diamond, at: parent.meeting_place, radius: 0.35, color: white })
  for stranger in parent.search.rejected {
    marks.push(Marker {
      shape: :cross,
      at: colony.pups.all[stranger].body.at,
      radius: 0.1,
      color: white,
    })
  }

  marks
}

spec fn Marker.is_known_to(self, parent: Mother, colony: World) -> Bool {
  match @shape {
    :circle => identical(@at, parent.body.at)
    :diamond => identical(@at, parent.meeting_place)
    :earshot => parent.guidance is some(guide) and (any at in guide.calls { identical(@at, at) })
    :cross => any pup in parent.search.rejected { identical(@at, colony.pups.all[pup].body.at) }
  }
}

// A dark edge keeps the line clear against foam and warm sand. An earshot's is darker, since it
// crosses open sand, which is nearly the color of a blue call.
fn Marker.color_at(self, at: Vec2, shot: Shot) -> Rgba {
  offset = (at - @at).abs()
  distance = match @shape {
    :circle | :earshot => (offset.length() - @radius).abs()
    :diamond => (offset.x + offset.y - @radius).abs() * 0.7
    :cross => (offset - min((offset.x + offset.y) / 2, @radius)).length()
  }

  darkness = if @shape == :earshot {
    smoothstep(0.1, 0.04, distance) * 0.85
  } else {
    smoothstep(0.13, 0, distance) * 0.6
  }

  edge = light.shadow.opaque() * darkness
  edge.mix(@color.opaque(), shot.coverage(distance - half_line))
}
