import ./rower { Rower, Sight }

// Alone, she would take 1,500 ms over a stroke.
const ada = Seated {
  seat: 2,
  id: 0,
  rower: Rower { name: "Ada", pace: 40, strength: 5, reaction: 30 },
  side: :port,
  sight: Sight { target: 0, hold: 50, delay: 10 },
}

const together = List.filled(8, Catch { due: 1000 })
const level = Motion { surge: 1000, roll: 0 }

test "a rower who watches nobody keeps their natural pace" {
  expect next_catch(Seated { ..ada, sight: none }, together, level, 0).time() == 2500
}

test "a rower follows a perfect oar late, by a share of their delays" {
  expect next_catch(ada, together, level, 0).time() == 2520
}

test "a late catch is copied from the watched seat alone" {
  var catches = copy together
  catches[1].slip = 200
  expect next_catch(ada, catches, level, 0).time() == 2520
  catches[0].slip = 200
  expect next_catch(ada, catches, level, 0).time() == 2620
}

test "a late surge holds a rower back, and so does being on the high side" {
  expect next_catch(ada, together, Motion { surge: 1100, roll: 0 }, 0).time() == 2532
  expect next_catch(ada, together, Motion { surge: 1000, roll: 25 }, 0).time() == 2545
}

test "a rower's own slip doesn't move their next catch" {
  var catches = copy together
  catches[2].slip = 200
  expect next_catch(ada, catches, level, 7) == Catch { due: 2520, slip: 7 }
}

test "a rower can't make up a whole stroke at once" {
  var catches = copy together
  catches[0].due = -1000
  expect next_catch(ada, catches, level, 0).time() == 2200
}
