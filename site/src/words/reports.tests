import ../rules/drill { Drill }
import ../rules/game { Trial }

test "every observation and every test has a report of its own" (seed: u32) {
  drill = Drill.from_seed(seed)
  questions = drill.news.map(question => question) + Trial.all.map(trial => trial.question)
  expect Set.of(questions.map(question => report_of(drill.answer(question)).headline)).size == 16
}
