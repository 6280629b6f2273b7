import shading { Camera2d, vec2 }
import ../helpers/colors { luminance }
import ./rings

test "a patch never grows as light as the dimmest ring, even in its first flash" (
  id: u8,
  tenths: u8,
  bearing: u8,
  reach: u8,
) {
  shot = Shot { view: Camera2d { top_left: vec2(0, 0), size: beach.size }, pixel: 0.02, time: 0 }
  patch = Patch.of(Reunion { id, at: vec2(36, 20), age: F32(tenths) / 10 })
  share = F32(reach) / 255
  at = patch.at + direction(F32(bearing)) * (share * patch.radius * 1.2)
  (wash, glow) = (patch.color_at(at, shot), patch.glow(smoothstep(1, 0, share)))
  ground = sand.color_at(at, shot)
  seen = ground * (1 - wash.a) + wash.rgb() + glow.rgb() * glow.a

  // A pebble may be lighter than that by itself.
  dimmest = List.filled_by(10, pitch => luminance(rings.color_of(pitch))).min() else 0
  expect luminance(seen) < max(dimmest * 0.8, luminance(ground))
}
