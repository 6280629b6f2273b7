import shading { vec2 }
import ./rules/family { Spot, family_count }

expect Set.of(List.filled_by(family_count, id => name(id))).size == family_count

expect describe_call(0) == "She calls, and nobody new answers."
expect describe_call(1) == "She calls, and one new pup answers."
expect describe_call(4) == "She calls, and 4 new pups answer."

test "the first mother is at sea, and then on her way with a full load" {
  var colony = World(1)
  id = colony.mothers.at_sea[0]
  expect Story.of(colony, id)
    == Story { id, doing: "She's far out at sea, fishing.", rejected: 0, load: 0, belly: 50 }
  expect Census.of(colony) == Census {}
  colony.step(0.1)
  expect Story.of(colony, id).load == 1200
  expect Census.of(colony) == Census { searching: 1 }
}

test "when pups that she has ruled out answer again, the card says that it counts the new ones" {
  (ruled_out, fresh) = (each(1..4), each(0..4))
  here = Spot { x: 0, y: 0 }
  var caller = Mother(100, vec2(36, 20), 36)
  for pup in 0..ruled_out { _ = caller.search.sniff(pup, here, here) }
  for pup in 0..ruled_out + fresh { caller.search.hear(pup) }
  caller.begin(:calling)
  expect describe(caller).contains(["nobody new", "one new", "2 new", "3 new"][fresh])
}

expect describe_result(Result { seconds: 12, strangers: 0 }) == "Found in 12 s, after no strangers."
expect describe_result(Result { seconds: 20, strangers: 1 }) == "Found in 20 s, after 1 stranger."
expect describe_result(Result { seconds: 41, strangers: 3 }) == "Found in 41 s, after 3 strangers."
