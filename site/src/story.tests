import ./rules/family { family_count }

expect Set.of(List.filled_by(family_count, id => name(id))).size == family_count

expect describe_call(0) == "She calls, and nobody new answers."
expect describe_call(1) == "She calls, and one pup answers."
expect describe_call(4) == "She calls, and 4 pups answer."

test "the first mother is at sea, and then on her way with a full load" {
  var colony = World(1)
  id = colony.mothers.at_sea[0]
  expect Story.of(colony, id)
    == Story { id, doing: "She's far out at sea, fishing.", rejected: 0, load: 0, belly: 50 }
  expect Census.of(colony) == Census {}
  colony.step(0.1)
  expect Story.of(colony, id).load == 1200
  expect Census.of(colony) == Census { searching: 1 }
}
