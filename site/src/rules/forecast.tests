test "a forecast comes from a theory's claims" {
  expect Forecast.of(Theory { school: :worm }) == Forecast { arrival: :beast, place: :farms }
  expect Forecast.of(Theory { school: :upstairs }) == Forecast { arrival: :visitor }
}

test "patches can change all of a forecast" {
  pet = Theory { school: :worm, patches: [:leash, :anchor, :ear] }
  expect Forecast.of(pet) == Forecast { arrival: :visitor, place: :docks, greeting: :drums }
}

test "a forecast says just what its theory predicts" (theory: Theory) {
  forecast = Forecast.of(theory)
  expect theory.predict(:arrival)?.finding == forecast.arrival.finding
  expect theory.predict(:place)?.finding == forecast.place?.finding
  expect theory.predict(:greeting)?.finding == forecast.greeting?.finding
}
