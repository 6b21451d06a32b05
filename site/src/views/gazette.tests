import test_tabs { css }
import ../helpers { open_game }

with test_tabs

test "the gazette reports who defended, who defected and why, who was insulted, and what was built" {
  tab = open_game()
  tab.click(css(".cover.school-worm"))
  tab.click("Endorse the Worm")
  expect tab.texts(css(".bulletin h2")) == ["The Academy backs the Worm"]
  expect tab.has_text(css(".story"), "No scholar could be found to sign")
  expect tab.texts(css(".quarrels b")) == [
    "Provost Nautilus defends the Solid Roof",
    "Colonel Urchin leaves the Solid Roof for the Worm",
    "Brother Whelk leaves the Solid Roof for the Singer",
    "Professor Krill leaves the Solid Roof for the Great Crack",
    "Doctor Cuttle leaves the Solid Roof for the Great Crack",
    "Miss Elver leaves the Solid Roof for the Upstairs",
    "Brother Whelk insults the Solid Roof",
  ]

  // The Provost's patch explains the hum, so it's the patch that drives the others away.
  expect tab.texts(css(".quarrels small"))[..2]
    == ["Doubt falls from 3 to 2: fewer patches.", "Doubt falls from 5 to 2: fewer patches."]
  expect tab.texts(css(".works")) == ["Heeding the Worm, 2 wards build harpoon towers."]
}

test "a test's result leads the gazette, and scholars leave over it" {
  tab = open_game()
  tab.click("Tests")
  tab.click("Pay 3 pearls: Listen for a heartbeat")
  expect tab.texts(css(".bulletin h2")) == ["It has no heartbeat"]
  expect tab.texts(css(".quarrels small")).has("Doubt falls from 8 to 0: fewer unexplained facts.")
}

test "those who sign an endorsement are counted, and it's kept with their pamphlets" {
  tab = open_game()
  tab.click("Stand by the Solid Roof")
  expect tab.has_text(css(".story"), "signed by 7 scholars")
  tab.click("Pamphlets")
  expect tab.texts(css(".shelf h3")) == ["Season 1", "Before the noise"]
  expect tab.count(css(".leaflet"), showing: "We, the undersigned") == 7
  expect tab.texts(css(".shelf:last-child small"))[..2]
    == ["Provost Nautilus, for the Solid Roof", "Provost Nautilus, against the Upstairs"]
}
