import shading { vec2 }

test "a tap picks the mother or the pup under it, and nobody in the grass" {
  colony = World.under_way()
  parent = colony.mothers.ashore[0]
  expect family_at(colony, parent.body.at) == parent.id()
  expect family_at(colony, colony.pups.all[400].body.at) == 400
  expect family_at(colony, vec2(36, 0.5)) is none
}

test "another newcomer is a different one, and an empty sea has none" {
  (colony, place) = (World.under_way(), vec2(36, 25))
  [first, second, ..] = newcomers(colony, place) else panic("too few are coming")
  expect first != second and colony.mothers.find(second)?.errand == :returning
  expect newcomers(World(1), place).is_empty()
}

test "nearer newcomers come first" {
  colony = World.under_way()
  from_the_left = newcomers(colony, vec2(0, 25)).map(id => places(colony, id).0.x)
  from_the_right = newcomers(colony, vec2(72, 25)).map(id => places(colony, id).0.x)
  expect from_the_left[0] < 24 and from_the_left[from_the_left.size - 1] > 48
  expect from_the_right[0] > 48 and from_the_right[from_the_right.size - 1] < 24
}
