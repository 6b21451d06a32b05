import test_tabs { BrowserTab, css }
import ../helpers { open_game }
import ../rules/fixtures { played, road_to_one_short }

with test_tabs

test "no answer is marked as right before the Day, even with every season decided" {
  tab = open_game(List.filled(9, :endorse(:worm)))
  tab.click("Stand by the Worm")
  tab.click("Chronicle")
  expect tab.count(css(".chart .right")) == 0
  expect tab.texts(css(".plot-greeting li")) == ["no idea"]

  // The right place and signal are marked although nobody ever gave them.
  tab.click("Wait for the Day")
  expect tab.texts(css(".chart li.right"))
    == ["✓ a visitor (right)", "✓ the Docks (right)", "✓ drums (right)"]
  expect tab.count(css(".chart g.right")) == 3
}

test "the marks follow the drill" {
  tab = open_game(List.filled(10, :endorse(:worm)), seed: 7)
  tab.click("Chronicle")
  signal = Drill.from_seed(7).listens_for.name
  expect tab.texts(css(".chart li.right"))
    == ["✓ a visitor (right)", "✓ the Farms (right)", "✓ {signal} (right)"]
}

// Reads an answer's counts off the screen, by its dots' heights between the lines at 0 and 10.
fn plotted(tab: BrowserTab, question: Question, name: Str) -> List<Int> {
  levels =
    tab.bounding_boxes(css(".plot-{question.name} line")).map(box => box.y + box.height / 2.0)
  tab.bounding_boxes(css(".plot-{question.name} .for-{name} circle")).map(dot => {
    height = (levels[0] - dot.y - dot.height / 2.0) / (levels[0] - levels[1])
    (10.0 * height).round().to_int() else panic("the lines are apart")
  })
}

test "each answer is drawn at its count in each season, against a line at ten" {
  tab = open_game(road_to_one_short)
  tab.click("Chronicle")
  counts = List.filled_by(10, at => shares_of(played(road_to_one_short[..at + 1])))
  for at, answer in counts[0] {
    expected = counts.map(shares => shares[at].count)
    if expected.sum() > 0 or answer.name == "drums" {
      expect plotted(tab, answer.finding.question, answer.name) == expected
    } else {
      expect tab.count(css(".chart .for-{answer.name}")) == 0
    }
  }

  expect plotted(tab, :arrival, "nothing")[4] == 11 and plotted(tab, :place, "docks")[9] == 9
  expect tab.name_of(css(".plot-greeting svg")) == "By season. drums: 0, 0, 0, 0, 0, 0, 0, 0, 0, 0."
}

test "each plot's scale is marked at nobody, at enough to agree and at everyone" {
  tab = open_game([:endorse(:worm)])
  tab.click("Chronicle")
  for question in ["arrival", "place", "greeting"] {
    expect tab.texts(css(".plot-{question} text[text-anchor=end]")) == ["0", "10", "19"]
    expect tab.texts(css(".plot-{question} .majority + text")) == ["10"]
  }

  expect tab.texts(css(".chart > p"))
    == ["Voices, by season. The dashed line is the ten that it takes to agree."]
}
