import test_tabs { css }
import ../helpers { open_game }
import ../rules/fixtures { played, road_to_every_fact }

with test_tabs

test "the first screen shows the hum, and how each theory takes it" {
  tab = open_game()
  expect tab.is_visible("The Roof is humming")
  expect tab.texts(css(".cover .verdict"))
    == ["News: ✗ conflict", "News: ✓ fits", "News: ✓ fits", "News: ✓ fits", "News: ✓ fits"]
  expect tab.texts(css(".fate-refuted")) == ["silence ✗"]
  expect tab.texts(css(".forecast")) == ["On the Day it expects nothing."]
}

test "a theory lists its claims, what follows from each, and what it's silent on" {
  tab = open_game(List.filled(3, :endorse(:worm)))
  expect tab.texts(css(".statement"))
    == ["Something lives in the Roof.", "It is chewing its way down.", "It has smelled our kelp."]
  expect tab.texts(css(".ideas ol > li:nth-child(2) li"))
    == ["it comes closer ✓", "it stops and restarts", "one narrow spot", "a wandering path"]
  expect tab.texts(css(".silences")) == ["It is silent on: one steady note; it rests by a clock."]
  expect tab.texts(css(".forecast")) == ["On the Day it expects a beast, at the Farms."]
}

test "endorsing a theory moves the seal, ends the season, and pays if it foresees the news" {
  tab = open_game()
  tab.click(css(".cover.school-singer"))
  tab.click("Endorse the Singer")
  expect tab.count(css(".school-singer .seal")) == 1 and tab.count(css(".seal")) == 1
  expect tab.is_disabled("Stand by the Singer") and tab.is_focused(css("#bulletin"))
  tab.click("Next season")
  expect tab.texts(css(".masthead p")) == ["Season 2 of 10", "6 pearls"]
  expect tab.has_text(css(".prompt"), "The city pays 3 pearls, since the Singer foresaw this.")
}

test "a theory that didn't see the news coming earns only the stipend" {
  tab = open_game([:endorse(:crack)])
  expect tab.texts(css(".purse")) == ["4 pearls"]
  expect tab.has_text(css(".prompt"), "only 1 pearl, since the Great Crack did not foresee this.")
}

test "late in a game, each theory's page has its patches in order, and marks all that was wrong" {
  records = played(road_to_every_fact).academy
  tab = open_game(road_to_every_fact)
  for school in School.all {
    tab.click(css(".cover.school-{school.name}"))
    excuses = records.patches.filter(patch => patch.school == school).map(patch => patch.excuse)
    expect tab.texts(css(".statement.patch"))
      == excuses.map(excuse => "{school.subject} {excuse.words}.")

    said =
      school.tenets.flat_map(tenet => tenet.implies) + excuses.flat_map(excuse => excuse.implies)
    var marked = List<Text>()
    for finding in said {
      fact = records.findings().first_where(fact => fact.question == finding.question) else continue
      is_excused = said.last_where(other => other.question == fact.question) == fact
      if finding != fact {
        marked.push("{finding.text} {if is_excused { "✗ excused" } else { "✗" }}")
      }
    }

    expect tab.texts(css(".fate-refuted, .fate-excused")) == marked
  }
}
