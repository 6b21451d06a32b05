import test_tabs { css, open_tab }
import ../helpers { open_game }
import ../rules/fixtures { played, road_to_every_fact }

with test_tabs

test "an excuse patches the theory, and the conflict stays on the page" {
  tab = open_game()
  tab.click("Attach an excuse")
  expect tab.texts(css(".offer strong"))
    == ["The Roof is only clearing its throat.", "The Roof has swallowed a flute."]
  tab.click("The Roof has swallowed a flute.")
  expect tab.count(css("dialog")) == 0 and tab.is_focused(css("#bulletin"))
  expect tab.texts(css(".statement.patch")) == ["The Roof has swallowed a flute."]
  expect tab.texts(css(".fate-excused")) == ["silence ✗ excused"]
  expect tab.texts(css(".school-roof .verdict")) == ["News: ✗ excused"]
}

test "an offer says what it explains, what it breaks, what it risks and what it means for the Day" {
  tab = open_game(List.filled(6, :endorse(:worm)))
  tab.click("Attach an excuse")
  expect tab.texts(css("#effects-dead > *")) == [
    "Explains: a straight path",
    "Conflicts with: warm ice",
    "Also predicts: no heartbeat",
    "Would now expect a collapse, at the Farms",
  ]
  expect tab.texts(css("#effects-office > *"))
    == ["Explains: it rests by a clock", "Also predicts: it ignores requests"]
}

test "backing out of the excuses costs nothing" {
  tab = open_game()
  tab.click("Attach an excuse")
  tab.press("escape")
  tab.click("Attach an excuse")
  tab.click("Cancel")
  expect tab.count(css("dialog")) == 0 and tab.count(css(".statement.patch")) == 0
  expect tab.is_enabled("Stand by the Solid Roof")
}

test "a theory that explains everything can't be patched" {
  tab = open_game()
  tab.click(css(".cover.school-worm"))
  expect tab.is_disabled("Nothing to excuse")
}

test "excuses for the latest news are offered first" {
  tab = open_game(List.filled(2, :endorse(:roof)))
  tab.click("Attach an excuse")
  expect tab.texts(css(".offer .verdict-fits")) == [
    "Explains: it comes closer",
    "Explains: it comes closer",
    "Explains: a hum; one steady note",
    "Explains: one steady note",
    "Explains: one steady note",
    "Explains: a hum",
  ]
}

test "a theory with a conflict, whose excuses for it are spent, isn't said to need none" {
  // The kettle and the fever are the only excuses for warm ice, and the scarf overrules both.
  patches: List<Excuse> = [:kettle, :dead, :office, :fever, :scarf]
  tab = open_game([:run(:pulse)] + patches.map(excuse => :patch(:worm, excuse)))
  tab.click(css(".cover.school-worm"))
  expect tab.has_text(css("figcaption"), "1 open")
  expect tab.texts(css(".choices button:disabled")) == ["No excuses left"]
}

test "an excuse isn't moved up for news that the theory already explains" {
  // The key makes metal fall, which is season 9's news, but the Upstairs said so already.
  tab = open_game(road_to_every_fact)
  tab.click("Attach an excuse")
  expect tab.texts(css(".offer .verdict-fits"))[..2]
    == ["Explains: it answers drums", "Explains: loudest over the Docks"]
}

test "every theory's excuses are in order of the latest fact that each says it explains" {
  set_time_limit(120s)
  decisions = road_to_every_fact[..each(4, 7, 9)].map(decision => decision)
  facts = played(decisions).academy.findings()
  tab = open_game(decisions)
  for school in School.all {
    tab.click(css(".cover.school-{school.name}"))
    tab.click("Attach an excuse")
    latest = tab.texts(css(".offer .verdict-fits")).map(
      line => facts.find_last_where(fact => line.ends_with(" {fact.text}"))
        else panic("an offer explains a fact")
    )
    expect latest == latest.sorted().reversed()
    tab.click("Cancel")
  }
}

test "if another tab decides while the excuses are open, the season still has one decision" {
  first = open_game()
  second = open_tab("/")
  first.click("Attach an excuse")
  second.click("Stand by the Solid Roof")
  expect first.is_visible("The Academy backs the Solid Roof")
  expect first.count(css("dialog")) == 0 and first.count(css(".statement.patch")) == 0
  second.click("Next season")
  expect first.count(css("dialog")) == 0
}
