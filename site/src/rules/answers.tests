import ./boat { Rig }
import ./fixtures { coached }

test "the coach answers just the first three different lineups in each heat, through any reload" (
  requests: List<(Bool, Rig)>,
) {
  var answers = Answers(), asked = List<(Heat, Rig)>()
  for (is_final, rig) in requests {
    heat = if is_final { Heat.final } else { Heat.hares }
    if not asked.has((heat, rig)) { asked.push((heat, rig)) }
    in_heat = asked.filter(it => it.0 == heat)
    first_three = in_heat[..min(in_heat.size, 3)]
    expect answers.spend(heat, coached(rig, [])) == first_three.has((heat, rig))
    expect answers.left(heat) == 3 - first_three.size and answers.left(:wash) == 3
    answers = json.decode<Answers>(json.encode(answers))
  }
}

test "a lineup is a different one if a seat or an order is" {
  var answers = Answers()
  expect answers.spend(:hares, Lineup())
  expect not answers.has(:hares, coached(:standard, [each((0, 1), (2, 0))]))
}
