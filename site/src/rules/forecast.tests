// It rises 2 cm an hour, then 1 cm an hour, and then falls.
import ./helpers { hour }

const rising = Forecast { start: 6000, levels: [1950, 1998, 2022, 1990] }

test "the river moves steadily between one day's level and the next" {
  expect rising.level_at(6000 + 12 * hour) == 1974
  expect rising.level_at(6000 + 30 * hour) == 2004
  expect rising.level_at(6000 + 72 * hour) == 1990
  expect rising.peak() == 2022
}

test "ground floods when the river first passes it" {
  expect rising.floods_at(1960, 0) == 6000 + 5 * hour
  expect rising.floods_at(2000, 0) == 6000 + 26 * hour
}

test "a flooding time is rounded down to a quarter hour" {
  // At 70 cm a day, 2 cm takes 41 minutes.
  steep = Forecast { start: 0, levels: [1950, 2020, 2020, 2020] }
  expect steep.floods_at(1952, 0) == 30
}

test "ground that's level with the peak stays dry, and a centimeter lower doesn't" {
  expect rising.floods_at(2022, 0) is none
  expect rising.floods_at(2021, 0) == 6000 + 47 * hour
}

test "ground that's under water at the start floods then, even if the river is falling" {
  falling = Forecast { start: 6000, levels: [2000, 1950, 1900, 1850] }
  expect falling.floods_at(1999, 0) == 6000
}

test "with two crests, the first one counts until its water has gone" {
  // The river is above 19.90 m from 20 hours until 25 h 58 min, and again from 58 h 48 min.
  twice = Forecast { start: 0, levels: [1950, 1998, 1900, 2100] }
  expect twice.floods_at(1990, each(0, 20 * hour, 25 * hour + 57)) == 20 * hour
  expect twice.floods_at(1990, each(25 * hour + 58, 60 * hour, 900 * hour)) == 58 * hour + 45
  expect not twice.has_left(1990, each(0, 25 * hour + 57, 60 * hour, 900 * hour))
  expect twice.has_left(1990, 25 * hour + 58)
}
