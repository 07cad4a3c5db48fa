import vectors { vec3 }

test "the history stops growing if the clock stands still, and keeps its newest samples" {
  var history = AimHistory(0.002)
  (knuckle, shoulder) = (vec3(0.0, 0.0, 0.0), vec3(0.0, 0.0, 0.5))
  for i in 1..=10_000 {
    thumb_tip = vec3(F64(i), 0.0, 0.0)
    hand = Hand { index_tip: knuckle, thumb_tip, knuckle, shoulder, confidence: 1.0 }
    history.record(0s, hand, Scene.new())
  }

  expect history.samples.size == 4000
  expect history.samples.first()?.gap == 6001.0 and history.samples.last()?.gap == 10_000.0
}
