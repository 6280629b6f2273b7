// How each seal looks at this moment.
import shading { Rgb, random, saturate, sin, smoothstep, srgb }
import ../colony/beach
import ../colony/body { Body }
import ../colony/bull { Bull }
import ../colony/mother { Mother }
import ../colony/pup { Pup }
import ../colony/seeking
import ../colony/world { World }
import ../rules/milk { Belly, Load }
import ./light { Shot }
import ./seal { Build, Figure }

const black_pup: Rgb = srgb(0x1d1c26)
const brown_pup: Rgb = srgb(0x40363a)
const blond_pup: Rgb = srgb(0xdcc9a0)
const silver_mother: Rgb = srgb(0xc2bab4)
const tawny_mother: Rgb = srgb(0xa88b70)
const old_bull: Rgb = srgb(0x5e4034)

// The seals that are in the picture, with the larger ones on top.
pub fn in_shot(colony: World, shot: Shot) -> List<Figure> {
  var seen = List<Figure>()
  for id, one in colony.pups.all {
    if shot.shows(one.body.at, 1) {
      seen.push(of_pup(one, id, colony.milk.bellies[id], shot.time))
    }
  }

  for one in colony.mothers.ashore {
    if shot.shows(one.body.at, 2) {
      seen.push(of_mother(one, colony.milk.loads[one.id()], shot.time))
    }
  }

  for one in colony.bulls { seen.push(of_bull(one, shot.time)) }

  seen
}

// About one fur seal in a thousand is born blond.
fn of_pup(one: Pup, id: Int, belly: Belly, time: F32) -> Figure {
  luck = random(id)
  breath = sin(time * (1.6 + luck) + F32(id)) * 0.006
  chest = 0.16 + F32(belly) / milk.belly_size * 0.055 + breath
  build = Build { length: 0.68 + F32(id % 7) * 0.02, chest, neck: 0.13, head: 0.125 }
  coat = if id % 800 == 400 { blond_pup } else { black_pup.mix(brown_pup, luck) }
  posed(
    one.body,
    build,
    coat,
    gape(one.since_cry / pup.cry_seconds),
    is_asleep: one.mood == :dozing,
  )
}

// She grows slimmer as her pup grows rounder.
pub fn of_mother(one: Mother, load: Load, time: F32) -> Figure {
  chest = 0.13 + F32(load) / milk.full_load * 0.035 + sin(time * 1.2 + F32(one.id())) * 0.003
  build = Build { length: 1.55, chest, neck: 0.11, head: 0.078 }
  cry: F32 = if one.errand == :calling { gape(one.elapsed / seeking.call_seconds) } else { 0 }
  coat = silver_mother.mix(tawny_mother, random(one.id()))
  var figure = posed(one.body, build, coat, cry, is_asleep: one.errand is :napping | :resting)
  if one.is_sniffing() { figure.bend += sin(one.elapsed * 23) * 0.18 }
  figure.depth = smoothstep(-0.3, 4, one.body.at.y - beach.shoreline(one.body.at.x))

  // The view may take in the place where she comes and goes, so she has faded out by there.
  figure.dive = saturate((one.body.at.y - beach.size.y) / beach.offing)
  figure
}

fn of_bull(one: Bull, time: F32) -> Figure {
  build = Build { length: 3.5, chest: 0.19 + sin(time * 0.8) * 0.006, neck: 0.2, head: 0.095 }
  posed(
    one.body,
    build,
    old_bull,
    gape(one.since_bellow / bull.bellow_seconds),
    is_asleep: one.goal is none,
  )
}

// How wide a mouth is, as a cry's `progress` goes from 0 to 1.
fn gape(progress: F32) -> F32 {
  smoothstep(0, 0.12, progress) * smoothstep(0.7, 0.45, progress)
}

fn posed(body: Body, build: Build, coat: Rgb, cry: F32, is_asleep: Bool) -> Figure {
  spread = saturate(body.speed * 3)
  paddle = sin(body.stride / build.length * 11) * spread
  Figure {
    at: body.at,
    facing: body.facing,
    build,
    coat,
    bend: body.bend,
    paddle,
    spread,
    cry,
    is_asleep,
  }
}
