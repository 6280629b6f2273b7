// How each seal looks at this moment.
import shading { Rgb, random, saturate, sin, srgb }
import ../colony/body { Body }
import ../colony/pup { Pup }
import ../colony/world { World }
import ./light { Shot }
import ./seal { Build, Figure }

const black_pup: Rgb = srgb(0x1d1c26)
const brown_pup: Rgb = srgb(0x40363a)
const blond_pup: Rgb = srgb(0xdcc9a0)

// The seals that are in the picture, with the larger ones on top.
pub fn in_shot(colony: World, shot: Shot) -> List<Figure> {
  var seen = List<Figure>()
  for id, one in colony.pups.all {
    if shot.shows(one.body.at, 1) { seen.push(of_pup(one, id, shot.time)) }
  }

  seen
}

// About one fur seal in a thousand is born blond.
fn of_pup(one: Pup, id: Int, time: F32) -> Figure {
  luck = random(id)
  breath = sin(time * (1.6 + luck) + F32(id)) * 0.006
  build = Build { length: 0.68 + F32(id % 7) * 0.02, chest: 0.18 + breath, neck: 0.13, head: 0.125 }
  posed(one.body, build, if id % 800 == 400 { blond_pup } else { black_pup.mix(brown_pup, luck) })
}

fn posed(body: Body, build: Build, coat: Rgb) -> Figure {
  spread = saturate(body.speed * 3)
  paddle = sin(body.stride / build.length * 11) * spread
  Figure { at: body.at, facing: body.facing, build, coat, bend: body.bend, paddle, spread }
}
