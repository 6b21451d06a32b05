import ./fixtures { played }

test "twelve wards and seven scholars begin by expecting nothing" {
  expect Count.of(played([])).voices == List.filled(19, Forecast {})
}

fn agreed_place(places: [District?]) -> District? {
  Count { voices: places.map(place => Forecast { place }) }.consensus().place
}

test "a majority is more than half of everyone" {
  expect agreed_place([:farms, :town, :farms]) == :farms
  expect agreed_place([:farms, :town, :farms, :town]) is none
  expect agreed_place([:farms, none, none]) is none
  expect agreed_place([none, :town, :town]) == :town
  expect agreed_place([]) is none
}

test "each part of a consensus needs its own majority" {
  voices: List<Forecast> = [
    Forecast { arrival: :god, place: :town, greeting: :lamps },
    Forecast { arrival: :beast, place: :town },
    Forecast { arrival: :visitor, place: :docks },
  ]
  expect Count { voices }.consensus() == Consensus { arrival: none, place: :town, greeting: none }
}
