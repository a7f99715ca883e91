expect Set.of(shapers().map(shaper => Setting.shaped(shaper).label())).size == 47

test "with no limit on its strength, a shaper is the textbook one, whose noise is (1 - 1/z)^n" {
  rows: [[F32; 4]; 4] = [
    [1.0, 0.0, 0.0, 0.0],
    [2.0, 1.0, 0.0, 0.0],
    [3.0, 3.0, 1.0, 0.0],
    [4.0, 6.0, 4.0, 1.0],
  ]

  order = each(1..=4)
  setting = Setting.shaped(Shaper { order, strength: 1000.0 })
  expect setting.feedback(384_000) == Feedback { weights: rows[order - 1] }
}
