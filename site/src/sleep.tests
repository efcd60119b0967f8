fn count_rolls(is_counted: fn(Roll) -> Bool) -> Int {
  var count = 0
  for roll in 0..100 {
    if is_counted(roll) { count += 1 }
  }

  count
}

test "she rises and sinks exactly as often as the tables say" {
  stage = each(Stage.deep, Stage.dreaming, Stage.nearly_awake)
  noise = each(0..=loudest)
  rises = count_rolls(roll => next_stage(stage, noise, roll).level > stage.level)
  sinks = count_rolls(roll => next_stage(stage, noise, roll).level < stage.level)
  expect (rises, sinks) == (rise_chance(stage, noise), sink_chance(stage, noise))
}

test "asleep, she always gives a sign, and each as often as the table says" {
  stage = each(Stage.deep, Stage.dreaming, Stage.nearly_awake)
  expect count_rolls(roll => sign_for(stage, roll) is none) == 0
  for sign in Sign.all {
    expect count_rolls(roll => sign_for(stage, roll) == sign) == sign.chance(stage)
  }
}

test "a hummed step stirs her on 15 rolls in 100, and never wakes her or sinks her twice" {
  (from, counts) = each(
    (Stage.deep, [85, 15, 0, 0]),
    (Stage.dreaming, [85, 15, 0, 0]),
    (Stage.nearly_awake, [0, 85, 15, 0]),
  )
  expect Stage.all.map(to => count_rolls(roll => hummed_over(from, 1, roll) == to)) == counts
}

test "once awake, she stays awake" (noise: Noise, roll: Roll) {
  expect next_stage(:awake, noise, roll) == :awake
  expect sign_for(:awake, roll) is none
}
