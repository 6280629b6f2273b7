const here = Spot { x: 0, y: 0 }
const far = Spot { x: 71, y: 0 }

fn with_bellies_of(belly: Belly) -> Milk {
  var milk = Milk(List.filled(family_count, belly))
  milk.refill(7)
  milk
}

fn reunited() -> Search {
  var found = Search(7)
  _ = found.sniff(7, here, here)
  found
}

test "milk flows only to her own pup, once she has smelled it, and while it's close" {
  var milk = with_bellies_of(100)
  expect milk.nurse(Search(7), 7, here, here, 50) == 0
  expect milk.nurse(reunited(), 8, here, here, 50) == 0
  expect milk.nurse(reunited(), 7, here, far, 50) == 0
  expect milk.nurse(reunited(), 7, here, here, 50) == 50
  expect (milk.loads[7], milk.bellies[7], milk.bellies[8]) == (1150, 150, 100)
}

test "a meal ends when she's empty" {
  var milk = with_bellies_of(100)
  expect milk.nurse(reunited(), 7, here, here, 1000) == 1000
  expect not milk.is_meal_over(7)
  expect milk.nurse(reunited(), 7, here, here, 1000) == 200
  expect milk.is_meal_over(7)
}

test "she keeps what a full pup can't drink" {
  var milk = with_bellies_of(1490)
  expect milk.nurse(reunited(), 7, here, here, 50) == 10
  expect milk.loads[7] == 1190 and milk.is_meal_over(7)
}

test "an empty pup has nothing to digest" {
  var milk = with_bellies_of(1)
  milk.digest(3)
  milk.digest(3)
  expect (milk.bellies[3], milk.digested) == (0, 1)
}

expect with_bellies_of(299).is_hungry(7) and not with_bellies_of(300).is_hungry(7)
