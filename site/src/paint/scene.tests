// The picture, read back from the page.
import math { tau }
import shading { Vec2, direction, vec2 }
import test_tabs { TestColor, css }
import ../colony/beach
import ../helpers/colors { is_brown }
import ../helpers/reading { legend }
import ../helpers/viewer { Viewer }
import ../rules/voice { Voice }

with test_tabs

fn is_dark(color: TestColor) -> Bool { color.g < 90 and color.b < 95 }

fn is_clear_of_mothers(seen: Viewer, at: Vec2) -> Bool {
  not seen.twin.mothers.ashore.any(one => one.body.is_within(4, at))
}

fn is_open_sand(colony: World, at: Vec2) -> Bool {
  colony.pups.near(at, 0.9).is_empty()
    and not colony.mothers.ashore.any(one => one.body.is_within(3, at))
    and not colony.bulls.any(one => one.body.is_within(3, at))
}

test "the whole beach has grass at the top, then sand, then sea" {
  set_time_limit(3m)
  var seen = Viewer()
  seen.zoom_all_the_way_out()
  seen.play_and_draw(3)

  grass = seen.tab.color_at(css("canvas"), 480.0, 5.0)
  sand = seen.tab.color_at(css("canvas"), 480.0, 395.0)
  sea = seen.tab.color_at(css("canvas"), 480.0, 580.0)
  expect grass.g > grass.r + 10 and grass.g >= grass.b
  expect sand.r > 90 and sand.b > sand.r
  expect sea.b > sea.r + 50

  // A boulder in the sea is gray, and the tussocks are paler than the moss between them.
  boulder = seen.color_at(vec2(12, 40))
  expect boulder.b < boulder.r + 45
  expect List.filled_by(12, k => seen.color_at(vec2(30 + F32(k), 1.5))).any(color => color.g > 95)
}

test "the pups are drawn where they are" {
  set_time_limit(3m)
  var seen = Viewer()
  seen.play_and_draw(3)
  places = seen.twin.pups.all
    .map(one => one.body.at)
    .filter(at => seen.sees(at) and is_clear_of_mothers(seen, at))
  for at in places[..20] { expect is_dark(seen.color_at(at)) }
}

test "the mothers are drawn where they are, and move with them" {
  set_time_limit(12m)
  var seen = Viewer()
  for _ in 0..2 {
    seen.play_and_draw(20)
    places = seen.twin.mothers.ashore
      .map(one => one.body.at)
      .filter(at => seen.sees(at) and beach.on_sand(at) == at)
    expect places.size > 10
    for at in places {
      fur = seen.color_at(at)
      expect fur.r > 120 and fur.r > fur.b - 8
    }
  }
}

fn is_bright(color: TestColor) -> Bool { max(color.r, max(color.g, color.b)) > 235 }

test "a call is a ring of dots and dashes that spell her rhythm" {
  set_time_limit(3m)
  var seen = Viewer()
  nose = seen.play_and_draw_close_up(
    colony => colony.mothers.ashore
      .filter(one => one.errand == :calling and 0.6 < one.elapsed < 1)
      .map(one => one.nose())
  )
  caller = seen.twin.mothers.ashore.filter(one => one.nose() == nose)[0]

  radius = 1.9 * (1 - (1 - caller.elapsed / 1.7).powi(2))
  for beat in 0..8 {
    middle = nose + direction((F32(beat) + 0.5) * tau / 32) * radius
    end = nose + direction((F32(beat) + 0.8) * tau / 32) * radius
    expect is_bright(seen.color_at(middle))
    expect is_bright(seen.color_at(end)) == ((Voice.of(caller.id()).rhythm >> beat) & 1 == 1)
  }
}

test "an answer is a smaller ring, around the pup" {
  set_time_limit(3m)
  var seen = Viewer()
  at = seen.play_and_draw_close_up(
    colony => colony.pups.all.filter(one => 0.5 < one.since_cry < 0.75).map(one => one.body.at)
  )
  crier = seen.twin.pups.all.filter(one => one.body.at == at)[0]

  radius = 0.65 * (1 - (1 - crier.since_cry / 1.3).powi(2))
  for beat in 0..8 {
    expect is_bright(
      seen.color_at(crier.body.ahead(0.3) + direction((F32(beat) + 0.5) * tau / 16) * radius)
    )
  }
}

test "a search leaves a pale track" {
  set_time_limit(3m)
  var seen = Viewer()
  end = seen.play_and_draw_close_up(
    colony => colony.tracks.marks
      .filter(mark => mark.depth > 0.85 and is_open_sand(colony, mark.to))
      .map(mark => mark.to)
  )
  start = seen.twin.tracks.marks.filter(mark => mark.to == end)[0].from
  middle = start.mix(end, 0.5)
  beside = middle + (end - start).perpendicular().normalize_or_zero() * 0.18
  expect seen.color_at(middle).g > seen.color_at(beside).g + 35
}

fn warm_points_around(seen: Viewer, at: Vec2) -> Int {
  colors = List.filled_by(8, k => seen.color_at(at + direction(F32(k) * tau / 8)))
  colors.count(color => color.r > 170 and color.r > color.b + 50)
}

test "a reunion opens a warm patch where the sand was cool" {
  set_time_limit(12m)
  var seen = Viewer()
  at = seen.play_and_draw_close_up(colony => {
    about_to_meet = colony.mothers.ashore.filter(one => one.errand == :sniffing(one.id()))
    about_to_meet
      .filter(one => not colony.reunions.warm.any(other => one.body.is_within(4, other.at)))
      .map(one => one.body.at)
  })

  expect warm_points_around(seen, at) == 0
  seen.play_and_draw(40)
  expect warm_points_around(seen, at) >= 3
}

fn is_pup_on_foam(colony: World, at: Vec2) -> Bool {
  0 < colony.surges[0].behind_edge(at) < 1 and not colony.pups.near(at, 0.4).is_empty()
}

test "a tap sends foaming surf up the beach, which leaves the sand dark" {
  set_time_limit(12m)
  var seen = Viewer()
  _ = seen.twin.send_surf(seen.tap(vec2(36, 24)))
  seen.play_and_draw(30)

  // Pups are drawn over the foam, so this looks down a line where none is riding the wave's edge.
  columns =
    List.filled_by(9, j => List.filled_by(24, k => vec2(35 + F32(j) / 4, 20 + F32(k) * 0.35)))
  column = columns.filter(line => not line.any(at => is_pup_on_foam(seen.twin, at)))[0]
  colors = column.map(at => seen.color_at(at))
  expect colors.count(color => color.r > 190 and color.b > 210) >= 2
  expect colors.count(color => color.g > color.r + 40) >= 6

  seen.play_and_draw(50)
  bare =
    column[6..].filter(at => seen.twin.pups.near(at, 0.6).is_empty()).map(at => seen.color_at(at))
  expect bare.count(color => color.r < 105 and color.g < color.r + 30) > bare.size / 2
}

test "the nearest bull lumbers to a tap" {
  set_time_limit(12m)
  var seen = Viewer()
  seen.play_and_draw(1)
  expect is_brown(seen.color_at(vec2(41, 23)))

  seen.tab.click("Bull")
  expect seen.tab.has_text(css(".hint"), "the nearest bull")
  seen.twin.send_bull(seen.tap(vec2(32, 26)))
  seen.play_and_draw(80)
  expect seen.twin.bulls[0].body.is_within(1, vec2(32, 26))
  expect is_brown(seen.color_at(seen.twin.bulls[0].body.at))
  expect not is_brown(seen.color_at(vec2(41, 23)))
}

fn is_white(color: TestColor) -> Bool { min(color.r, min(color.g, color.b)) > 225 }

test "a followed mother, her pup, their meeting place and the pups that she rejects are marked" {
  set_time_limit(3m)
  var seen = Viewer()
  seekers = seen.twin.mothers.ashore.filter(
    one => one.is_searching() and one.search.rejected.size > 0 and seen.sees(one.body.at)
  )
  id = seen.follow_seal_at(seekers[0].body.at)
  seen.play_and_draw(20)

  parent = seen.twin.mothers.find(id) else panic("she has gone")
  halo = seen.color_at(seen.twin.pups.all[id].body.at + vec2(0.55, 0))
  expect halo.r > 220 and halo.b < 130
  expect is_bright(seen.color_at(parent.body.at + vec2(0, 1.1)))
  crosses = parent.search.rejected.map(pup => seen.twin.pups.all[pup].body.at)
  expect is_white(seen.color_at(crosses[0]))

  // A cross may be lying over a side of the diamond.
  sides = List.filled_by(
    4,
    k => parent.meeting_place + vec2(0.175, 0.175).rotate(direction(F32(k) * tau / 4)),
  )
  side = sides.filter(at => crosses.all(cross => (cross - at).length() > 0.3))[0]
  expect is_white(seen.color_at(side))

  // Her track is brighter than any other, wherever no seal is lying on it.
  fresh = seen.twin.tracks.marks.filter(
    mark => mark.mother == id and mark.depth > 0.8 and seen.sees(mark.to)
  )
  colors = fresh.map(mark => seen.color_at(mark.from.mix(mark.to, 0.5)))
  expect colors.count(color => max(color.g, color.b) > 220) >= 3
}

test "the card's count and the crosses are still there when a bull has cut her meal short" {
  set_time_limit(6m)
  var seen = Viewer()
  nursing = seen.twin.mothers.ashore.filter(
    one => one.errand == :nursing
      and seen.twin.milk.loads[one.id()] > 600
      and one.search.rejected.size > 1
      and seen.sees(one.body.at)
  )
  parent = copy nursing[0]
  id = seen.follow_seal_at(parent.body.at)
  seen.tab.click("Bull")
  seen.twin.send_bull(seen.tap(parent.body.at))
  seen.play_until_and_draw(colony => colony.mothers.find(id)?.errand != :nursing)

  expect legend(seen)[2] == "{parent.search.rejected.size} ruled out"
  expect seen.twin.mothers.find(id)?.search.recognized is none
  for pup in parent.search.rejected {
    expect is_white(seen.color_at(seen.twin.pups.all[pup].body.at))
  }
}

test "a white tern flies over" {
  set_time_limit(3m)
  var seen = Viewer()
  at = seen.play_and_draw_close_up(
    colony => List.filled_by(7, k => terns.place(k, F32(colony.time))).filter(place => place.y < 30)
  )
  expect seen.color_at(at).r > 200 and seen.color_at(at).b > 200
}

test "a seal is drawn head first, so a bull's pale mane is ahead of his middle" {
  set_time_limit(3m)
  var seen = Viewer()
  _ = seen.play_and_draw_close_up(colony => [colony.bulls[1].body.at])
  sleeper = seen.twin.bulls[1].body
  expect seen.color_at(sleeper.ahead(0.5)).g > seen.color_at(sleeper.ahead(-0.5)).g + 20
}
