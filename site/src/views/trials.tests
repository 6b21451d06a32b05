import test_tabs { css }
import ../helpers { open_game }
import ../rules/fixtures { played, road_to, road_to_every_fact }
import ../rules/game { Decision }

with test_tabs

test "a test shows what each theory expects, takes its price, and shows who was right" {
  tab = open_game()
  tab.click("Tests")
  expect tab.texts(css(".trial-bait li")) == [
    "The Solid Roof: it ignores bait",
    "The Great Crack: it ignores bait",
    "The Worm: it goes for bait",
  ]
  tab.click("Pay 3 pearls: Hang a fine eel from the Roof")
  expect tab.texts(css(".purse")) == ["0 pearls"]
  expect tab.texts(css(".outcome")) == ["Result: it ignores bait"]
  expect tab.texts(css(".trial-bait li")) == [
    "The Solid Roof: it ignores bait ✓",
    "The Great Crack: it ignores bait ✓",
    "The Worm: it goes for bait ✗",
  ]
  expect tab.count(css(".trial-bait button")) == 0
}

test "a test can't be bought without the pearls, or after the season's decision" {
  tab = open_game([:endorse(:crack)])
  tab.click("Tests")
  expect tab.texts(css(".trial button:enabled"))
    == ["Pay 3 pearls", "Pay 3 pearls", "Pay 3 pearls", "Pay 4 pearls"]
  expect tab.texts(css(".trial button:disabled")) == ["Needs 5 pearls", "Needs 5 pearls"]

  tab.click("Theories")
  tab.click("Stand by the Great Crack")
  tab.click("Tests")
  expect tab.count(css(".trial button:disabled")) == 6
}

test "a theory that got a test wrong keeps its cross once it has an excuse" {
  tab = open_game([:run(:bait), :patch(:worm, :corset)])
  tab.click("Tests")
  expect tab.texts(css(".trial-bait .school-worm")) == ["The Worm: it goes for bait ✗ excused"]
}

// What the theory has said on the fact's question, and how that has fared.
fn plain_stake(theory: Theory, fact: Finding) -> Text? {
  said = theory.ideas()
    .flat_map(idea => idea.implies())
    .filter(finding => finding.question == fact.question)
  latest = try said.last()
  errors = Set.of(said.filter(finding => finding != fact)).keys().map(error => error.text)
  if errors.is_empty() { return "{fact.text} ✓" }
  "{errors.join("; ")} {if latest == fact { "✗ excused" } else { "✗" }}"
}

test "every test that has been run shows each wrong answer that any theory has given" {
  set_time_limit(120s)
  hailing: List<Decision> = [:endorse(:singer), :run(:hail), :patch(:crack, :ear)]
  decisions = each(road_to_every_fact, road_to(:trophy), road_to(:hello), hailing)
  game = played(decisions)
  tab = open_game(decisions)
  tab.click("Tests")
  for trial in Trial.all {
    fact = game.result_of(trial) else continue
    expect tab.texts(css(".trial-{trial.name} li")) == School.all.filter_map(
      school => "{school.title}: {try plain_stake(game.academy.theory(school), fact)}"
    )
  }
}
