test "a classmate and a dictionary can cancel her weight" {
  var arms = Arms()
  arms.add(:pupil(:jun))
  expect arms.pull == -2
  arms.add(:thing(:dictionary))
  expect arms.pull == 0
}

test "a flip reverses her own weight, and no other" {
  var arms = Arms()
  arms.add(:thing(:cat))
  expect arms.pull == 7
  arms.flip()
  expect arms.pull == -1
}

test "letting go takes away just that weight" {
  var arms = Arms()
  arms.add(:thing(:dumbbell))
  arms.add(:thing(:lantern))
  arms.add(:pupil(:magnus))
  expect arms.is_full() and arms.pull == -2
  expect arms.remove(1) == :thing(:lantern)
  expect arms.pull == 1
}
