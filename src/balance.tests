import ./samples { river_totals }

// Checks the weights of a woman and a man from Porto, and then of the same from Lago.
fn miss_with(weights: [F64; 4]) -> Miss? {
  cells = List.filled_by(4, at => {
    Cell { profile: Profile { village: at / 2, age: 0, sex: at % 2 }, weight: weights[at] }
  })

  worst_miss(Population.read(river_totals), cells)
}

test "weights match on any scale, and without the village that nobody reached" {
  unit = each(1e-30, 1.0, 1e15)
  expect miss_with([unit, unit, 3.0 * unit, 3.0 * unit]) is none
}

test "the group that's furthest off is named, whichever variable it's in" {
  expect miss_with([1.0, 1.0, 1.0, 1.0]) == Miss { variable: :village, group: 0, ratio: 2.0 }
  expect miss_with([1.0, 1.5, 1.0, 4.5]) == Miss { variable: :sex, group: 0, ratio: 0.5 }
}

// Porto has a quarter of the weight, so its share grows by three quarters as much as its weights.
test "a group may be off by a millionth, and no more" {
  expect miss_with([1.0000013, 1.0000013, 3.0, 3.0]) is none
  expect miss_with([1.0000014, 1.0000014, 3.0, 3.0]) is not none
  expect miss_with([0.9999986, 0.9999986, 3.0, 3.0]) is not none
}

test "weights that have vanished or overflowed don't pass for a match" {
  expect miss_with([0.0, 0.0, 3.0, 3.0]) == Miss { variable: :village, group: 0, ratio: 0.0 }
  expect miss_with([F64.infinity(); 4]) is not none
}
