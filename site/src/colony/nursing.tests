import random { Rng }
import shading { direction, vec2 }
import ../rules/family { family_count }

data Pair { parent: Mother, own: Pup, supply: Milk, rng: Rng }

fn Pair.new() -> Pair {
  var rng = random.new(1), parent = Mother(7, vec2(36, 20), 36)
  var supply = Milk(List.filled(family_count, 100))
  supply.refill(7)
  parent.body.at = parent.meeting_place
  own = Pup(parent.body.ahead(1.2), edit rng)
  _ = parent.search.sniff(7, beach.spot(parent.nose()), beach.spot(own.body.at))
  parent.begin(:nursing)
  Pair { parent, own, supply, rng }
}

fn Pair.run(edit self, seconds: Int) {
  for _ in 0..seconds * 60 {
    if not @parent.is_with_pup() { return }
    @parent.elapsed += 1.0 / 60
    step(edit @parent, edit @own, edit @supply, 1.0 / 60)
    @parent.keep_footing()
    @own.step(edit @rng, 1.0 / 60)
  }
}

test "a pup drinks all that she brought, and she leaves after a nap" {
  var pair = Pair()
  pair.run(25)
  expect pair.parent.errand == :napping
  expect (pair.supply.loads[7], pair.supply.bellies[7]) == (0, 1300)
  pair.run(15)
  expect pair.parent.errand == :leaving and not pair.own.is_with_mother()
}

test "a pair who are parted in the middle of a meal have to meet again" {
  var pair = Pair()
  pair.run(10)
  left = pair.supply.loads[7]
  pair.own.body.at.x += 3
  pair.run(1)
  expect 0 < left < 1200 and pair.supply.loads[7] == left
  expect pair.parent.errand == :returning and pair.parent.search.recognized is none
}

test "a meal is finished even if they meet at the water's edge, the grass or a boulder" {
  var pair = Pair()
  pair.own.body.at = beach.on_sand(each(vec2(36, 45), vec2(0, 0), vec2(49, 21.5)))
  pair.parent.body.facing = direction(F32(each(0..12)) * 0.52)
  pair.parent.body.at = pair.own.body.at - pair.parent.body.facing * 1.2
  pair.run(30)
  expect pair.supply.loads[7] == 0
}

test "a push doesn't make her jump if she's still in the shallows, or take her any farther out" {
  var pair = Pair()
  from = beach.on_sand(vec2(36, 45)) + vec2(0, each(0, 0.5, 1.2))
  pair.parent.body.at = from
  pair.parent.push(direction(F32(each(0..12)) * 0.52) * 0.02)
  expect pair.parent.body.is_within(0.025, from) and pair.parent.body.at.y < from.y + 0.005
}
