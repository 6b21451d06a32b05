import ./ideas { Excuse }

test "the drill loses a season to its stall" {
  drill = Drill { ..Drill.from_seed(1), stall: 6 }
  expect [1, 5, 6, 7, 10].map(season => drill.depth(season)) == [1900, 9500, 9500, 11_400, 17_100]
}

test "the news begins with the hum, never repeats, and reports the stall as it happens" (
  seed: u32,
) {
  drill = Drill.from_seed(seed)
  expect drill.news_in(1) == :hum
  expect Set.of(drill.news).size == last_season
  expect drill.news_in(drill.stall) == :restarts
}

test "seeds give every site and every signal" {
  drills = List.filled_by(60, seed => Drill.from_seed(u32(seed)))
  expect Set.of(drills.map(drill => (drill.site, drill.listens_for))).size == 6
}

test "whatever is true has an excuse" (seed: u32) {
  drill = Drill.from_seed(seed)
  for question in Question.all {
    expect Excuse.all.any(excuse => excuse.implies.has(drill.answer(question)))
  }
}
