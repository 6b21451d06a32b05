const war = Forecast { arrival: :beast, place: :farms }

test "the builders take each ward once, and then have nothing to do" {
  var city = City()
  built = List.filled_by(ward_count, _ => city.prepare(war))
  expect built[..3] == [5, 2, 9]
  expect city.wards.all(ward => ward == war)
  expect city.prepare(war) is none
}

test "a ward is rebuilt if only the place has changed" {
  var city = City()
  for _ in 0..ward_count { _ = city.prepare(war) }
  expect city.prepare(Forecast { ..war, place: :docks }) == 5
}

test "the builders pass over a spared ward" {
  var city = City()
  expect city.prepare(war, spared: [5, 9]) == 2
  expect city.prepare(war, spared: [5, 9]) == 6
}

test "the builders keep their place when only spared wards are left" {
  var city = City()
  for _ in 0..ward_count { _ = city.prepare(war) }
  expect [city.prepare(Forecast {}), city.prepare(Forecast {})] == [5, 2]
  expect city.prepare(war, spared: [5, 2]) is none
  expect city.prepare(Forecast {}) == 9
}
