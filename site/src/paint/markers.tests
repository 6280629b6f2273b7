import shading { vec2 }
import ../colony/guidance { run_to, sniff }
import ../colony/world { Stage, home, seeker }

fn marks_on(stage: Stage) -> List<Marker> { of_family(stage.colony, seeker, 0) }

fn has_gold_ring(colony: World, id: Family) -> Bool {
  of_family(colony, id, 0)
    .any(mark => mark.color == gold and mark.at == colony.pups.all[id].body.at)
}

fn count(stage: Stage, shape: Shape) -> Int { marks_on(stage).count(mark => mark.shape == shape) }

// The view goes by her nose, and the hint by what a tap returns.
test "until she has smelled her pup, nothing that's shown depends on where it is" {
  set_time_limit(3m)
  var left = Stage(3, is_guided: true), right = Stage(3, is_guided: true)
  left.put(seeker, home - vec2(12, 0))
  right.put(seeker, home + vec2(12, 0))
  [first, second, third, ..] = left.strangers.map(id => left.colony.pups.all[id].body.at) else {
    panic("too few sound like her")
  }

  taps = [first, first, second, home + vec2(2, -1), first, home - vec2(2, 1)]
  for step in 0..44 * 60 {
    if step % 240 == 0 and 3 <= step / 240 < 3 + taps.size {
      tap = taps[step / 240 - 3]
      expect left.colony.steer(tap) == right.colony.steer(tap)
    }

    left.run_until(_ => true)
    right.run_until(_ => true)
    expect left.card() == right.card() and marks_on(left) == marks_on(right)
    expect left.her() == right.her()
  }

  expect left.card().rejected == 2 and left.her().search.leads == [left.strangers[2]]
  expect count(left, :earshot) == 3 and not has_gold_ring(left.colony, seeker)

  left.colony.hand_back()
  expect has_gold_ring(left.colony, seeker) and count(left, :earshot) == 0
  expect left.card().rejected == 2
  run_to(edit left, :sniffing(left.strangers[2]))
  expect left.her().body.is_within(1.5, third)
}

test "nothing is marked while a guided mother is still at sea" {
  var colony = World(1)
  id = colony.mothers.at_sea[0]
  expect has_gold_ring(colony, id)
  colony.guide_next()
  expect of_family(colony, id, 0).is_empty()
}

test "a parting brings back the crosses but not the gold ring, which waits until she leaves" {
  set_time_limit(3m)
  var stage = Stage(2, is_guided: true)
  run_to(edit stage, :waiting)
  for pup in stage.strangers[..2].list() + [seeker] { sniff(edit stage, pup) }
  stage.run_until(now => now.card().load == 800)
  expect marks_on(stage).map(mark => mark.at) == [stage.her().body.at]

  stage.part_them(stage.her().meeting_place + vec2(2.2, 0))
  expect marks_on(stage).map(mark => mark.shape) == [:circle, :diamond, :cross, :cross]
  run_to(edit stage, :waiting)
  expect count(stage, :earshot) == 1 and not has_gold_ring(stage.colony, seeker)

  sniff(edit stage, seeker)
  run_to(edit stage, :leaving)
  expect has_gold_ring(stage.colony, seeker)
}
