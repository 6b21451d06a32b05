import test_tabs { BrowserTab, css }
import ../helpers { open_game }
import ../rules/fixtures { road_to_hello }

with test_tabs

test "the gazette reports who defended, who defected and why, who was insulted, and what was built" {
  tab = open_game()
  tab.click(css(".cover.school-worm"))
  tab.click("Endorse the Worm")
  expect tab.texts(css(".bulletin h2")) == ["The Academy backs the Worm"]
  expect tab.has_text(css(".story"), "No scholar could be found to sign")
  expect tab.texts(css(".quarrels b")) == [
    "Provost Nautilus defends the Solid Roof",
    "Colonel Urchin leaves the Solid Roof for the Worm",
    "Brother Whelk leaves the Solid Roof for the Singer",
    "Professor Krill leaves the Solid Roof for the Great Crack",
    "Doctor Cuttle leaves the Solid Roof for the Great Crack",
    "Miss Elver leaves the Solid Roof for the Upstairs",
    "Brother Whelk insults the Solid Roof",
  ]

  // The Provost's patch explains the hum, so it's the patch that drives the others away.
  expect tab.texts(css(".quarrels small"))[..2]
    == ["Doubt falls from 3 to 2: fewer patches.", "Doubt falls from 5 to 2: fewer patches."]
  expect tab.texts(css(".works")) == ["Heeding the Worm, 2 wards build harpoon towers."]
}

test "a test's result leads the gazette, and scholars leave over it" {
  tab = open_game()
  tab.click("Tests")
  tab.click("Pay 3 pearls: Listen for a heartbeat")
  expect tab.texts(css(".bulletin h2")) == ["It has no heartbeat"]
  expect tab.texts(css(".quarrels small")).has("Doubt falls from 8 to 0: fewer unexplained facts.")
}

test "those who sign an endorsement are counted, and it's kept with their pamphlets" {
  tab = open_game()
  tab.click("Stand by the Solid Roof")
  expect tab.has_text(css(".story"), "signed by 7 scholars")
  tab.click("Pamphlets")
  expect tab.texts(css(".shelf h3")) == ["Season 1", "Before the noise"]
  expect tab.count(css(".leaflet"), showing: "We, the undersigned") == 7
  expect tab.texts(css(".shelf:last-child small"))[..2]
    == ["Provost Nautilus, for the Solid Roof", "Provost Nautilus, against the Upstairs"]
}

// The builders' line, and then the count of what will come.
fn line_and_count(tab: BrowserTab) -> (Text, Text) {
  (tab.texts(css(".works")).join(" "), tab.texts(css(".count-arrival li")).join(", "))
}

test "a ward that has just built umbrellas keeps them, and the Academy's job is dropped" {
  tab = open_game()
  tab.click("Tests")
  tab.click("Pay 3 pearls: Ask it politely to stop")
  expect line_and_count(tab)
    == ("Heeding the Great Crack, 1 ward builds public umbrellas.", "nothing 13, a collapse 6")
}

test "while the Academy stands by the Solid Roof, one ward heeds the largest school" {
  count = "nothing 13, a god 4, a collapse 1, a beast 1"
  temples = "Heeding the Singer, 1 ward builds temples."
  tab = open_game([:endorse(:roof)])
  tab.click("Stand by the Solid Roof")
  expect line_and_count(tab) == (temples, count)

  tab.click("Next season")
  tab.click("Stand by the Solid Roof")
  expect line_and_count(tab)
    == ("{temples} Heeding the Solid Roof, 1 ward builds ordinary housing.", count)

  for _ in 4..=10 {
    tab.click("Next season")
    tab.click("Stand by the Solid Roof")
  }

  tab.click("Wait for the Day")
  expect tab.texts(css(".bulletin h2")) == ["Any Other Business"]
  expect tab.texts(css(".count-arrival li")) == ["nothing 13", "a beast 5", "a god 1"]
}

test "an endorsement's extra job is dropped if only this season's temples are left" {
  tab = open_game(List.filled(6, :endorse(:worm)))
  tab.click("Stand by the Worm")
  expect line_and_count(tab)
    == (
      "Heeding the Singer, 1 ward builds temples. Heeding the Worm, 1 ward that already had harpoon towers has taken up the Farms.",
      "a beast 14, a god 5",
    )
}

test "endorsing the largest school gives it all three jobs" {
  tab = open_game()
  tab.click(css(".cover.school-crack"))
  tab.click("Endorse the Great Crack")
  expect line_and_count(tab)
    == (
      "Heeding the Great Crack, 3 wards build public umbrellas.",
      "nothing 11, a collapse 5, a beast 1, a god 1, a visitor 1",
    )
}

test "the builders have nothing to do while every ward is ready for the Solid Roof" {
  tab = open_game()
  tab.click("Stand by the Solid Roof")
  expect line_and_count(tab)
    == (
      "The builders have nothing to do, since every ward is ready.",
      "nothing 14, a collapse 2, a beast 1, a god 1, a visitor 1",
    )
}

test "a ward that had guest houses already is reported apart from one that builds them" {
  tab = open_game(road_to_hello[..8].map(decision => decision))
  tab.click("Attach an excuse")
  tab.click("The Neighbor keeps office hours.")
  expect tab.texts(css(".works")) == [
    "Heeding the Upstairs, 1 ward builds guest houses. Heeding the Upstairs, 1 ward that already had guest houses has taken up the Docks and drums.",
  ]
}

test "no ward is said to build in a season that moves only the place and the signal" {
  tab = open_game(road_to_hello[..9].map(decision => decision))
  expect tab.texts(css(".agreed")) == ["a visitor 16", "the Docks 14", "drums 11"]
  tab.click("Attach an excuse")
  tab.click("The Neighbor has put the kettle on.")
  expect tab.texts(css(".agreed")) == ["a visitor 16", "the Docks 16", "drums 13"]
  expect tab.texts(css(".works")) == [
    "Heeding the Upstairs, 2 wards that already had guest houses have taken up the Docks and drums.",
  ]
}

test "a ward that keeps its harpoon towers and loses its place is said to give it up" {
  tab = open_game(List.filled(5, :endorse(:worm)))
  tab.click("Stand by the Worm")
  expect tab.texts(css(".works")) == [
    "Heeding the Worm, 2 wards build harpoon towers. Heeding the Great Crack, 1 ward that already had harpoon towers has given up the Farms.",
  ]
}
