import random { Rng }
import shading { vec2 }

const home: Vec2 = vec2(38, 22)

// One mother on a beach full of hungry pups.
data Trial { seeker: Mother, young: Pups, supply: Milk, rng: Rng }

fn Trial.new(id: Family, pup_at: Vec2) -> Trial {
  var rng = random.new(id), young = Pups(edit rng)
  (young.all[id].body.at, young.all[id].meeting_place) = (pup_at, home)
  Trial { seeker: Mother(id, home, 30), young, supply: Milk(List.filled(family_count, 0)), rng }
}

fn Trial.step(edit self) {
  @young.step(edit @rng, 1.0 / 30)
  @seeker.elapsed += 1.0 / 30
  step(edit @seeker, edit @young, @supply, 1.0 / 30)
}

fn Trial.reaches(edit self, within_seconds: Int, is_done: fn(Mother) -> Bool) -> Bool {
  for _ in 0..within_seconds * 30 {
    @step()
    if is_done(@seeker) { return true }
  }

  false
}

test "her first call is at the last meeting place, wherever the pup is" {
  var trial = Trial(7, vec2(30, 30))
  expect trial.reaches(30, seeker => seeker.errand != :returning)
  expect trial.seeker.errand == :calling and trial.seeker.body.is_within(1, home)
}

test "the pups that answer are those in earshot whose voices are like hers" {
  var trial = Trial(505, home)
  expect trial.reaches(30, seeker => seeker.errand == :calling)
  expect trial.seeker.search.leads.has(505) and trial.seeker.search.leads.size > 1
  for id, one in trial.young.all {
    should_answer = one.body.is_within(3.4, trial.seeker.nose()) and voice.answers(id, 505, true)
    expect trial.seeker.search.leads.has(id) == should_answer
    expect (one.since_cry <= 0) == should_answer
  }
}

test "a fed pup is more particular than a hungry one, and one with its mother doesn't answer" {
  var trial = Trial(505, home)
  trial.seeker.body.at = home

  // The first two are a near miss for her voice, and the others are closer than that.
  (hungry, fed, busy, free) = (503, 507, 504, 506)
  trial.supply = Milk(List.filled_by(family_count, id => if id == hungry { 299 } else { 300 }))
  for id in [hungry, fed, busy, free] { trial.young.all[id].body.at = home }
  for _ in 0..4 { trial.young.step(edit trial.rng, 0.001) }
  trial.young.all[busy].snuggle(home, home)
  call(edit trial.seeker, edit trial.young, trial.supply)
  expect [hungry, fed, busy, free].filter(id => trial.seeker.search.leads.has(id)) == [hungry, free]
}

test "she goes past strangers to a pup that has strayed out of earshot" {
  id = each(505, 1234, 2002)
  var trial = Trial(id, home + vec2(6, -5))
  expect trial.reaches(400, seeker => seeker.search.rejected.size > 0)
  expect trial.reaches(400, seeker => seeker.errand == :nursing)
  expect trial.seeker.search.recognized == id
  expect trial.young.all[id].body.is_within(0.72, trial.seeker.nose())
}

test "a search that fails ends in a rest, and the next begins with nobody ruled out" {
  var trial = Trial(505, vec2(2, 10))
  expect trial.reaches(130, seeker => seeker.errand == :resting)
  expect trial.seeker.searched > 75 and trial.seeker.search.rejected.size > 0
  expect trial.reaches(6, seeker => seeker.errand == :returning)
  expect trial.seeker.search.rejected.is_empty()
}

test "only a mother who has failed before is heard by her pup from far off" {
  setbacks = each(0, 1)
  var trial = Trial(7, home + vec2(8, 0))
  (trial.seeker.body.at, trial.seeker.setbacks) = (home, setbacks)
  call(edit trial.seeker, edit trial.young, trial.supply)
  expect (trial.young.all[7].mood is :going(goal, _) and goal == home) == (setbacks == 1)
  expect not trial.seeker.search.leads.has(7)
}

test "her loudest call carries ten meters" {
  distance: F32 = each(9.9, 10.1)
  var trial = Trial(7, home)
  (trial.seeker.body.at, trial.seeker.setbacks) = (home, 1)
  trial.young.all[7].body.at = trial.seeker.nose() + vec2(distance, 0)
  call(edit trial.seeker, edit trial.young, trial.supply)
  expect (trial.young.all[7].mood is :going(_, _)) == (distance < 10)
}

test "she calls again after rejecting the last pup that answered" {
  var trial = Trial(505, vec2(2, 10))
  expect trial.reaches(
    90,
    seeker => seeker.search.rejected.size > 0 and seeker.errand is :calling | :roaming(_),
  )
  expect trial.seeker.errand == :calling
}

test "she turns her favored way toward the next place, even if that takes most of a circle" {
  var trial = Trial(8, vec2(2, 10)), turned: F32 = 0
  (trial.seeker.body.at, trial.seeker.body.facing) = (home, vec2(1, 0))
  trial.seeker.begin(:roaming(home + vec2(0, -6)))
  while trial.seeker.errand != :calling {
    before = copy trial.seeker.body.facing
    trial.step()
    turned += before.cross(trial.seeker.body.facing)
  }

  expect turned > 4.5 and trial.seeker.body.is_within(1.2, home + vec2(0, -6))
}
