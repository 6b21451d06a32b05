import test_tabs { BrowserTab, css }
import ../helpers { open_game }
import ../rules/fixtures { played, road_to_every_fact, road_to_hello }

with test_tabs

test "the ledger has every fact against every theory, newest first, with excused conflicts" {
  tab = open_game([:patch(:roof, :flute), :run(:bait)])
  tab.click("Ledger")
  expect tab.texts(css("tbody td:nth-child(1)")) == [
    "it comes closer seen in season 3",
    "it ignores bait tested in season 2",
    "one steady note seen in season 2",
    "a hum seen in season 1",
  ]
  expect tab.texts(css("tbody td:nth-child(2)"))
    == ["✗ conflict said it stays put", "✓ fits", "✓ fits", "✗ excused said silence"]
  expect tab.texts(css("tbody td:nth-child(6)"))
    == ["✓ fits", "? silent", "✗ conflict said groans and scrapes", "✓ fits"]
}

test "the longest ledger that pearls can buy shows every fact" {
  tab = open_game(road_to_every_fact)
  tab.click("Ledger")
  expect tab.count(css("tbody tr")) == 16
}

test "every cell of the longest ledger has its verdict, and each wrong answer, even on the Day" {
  decisions = road_to_every_fact + [:endorse(:roof)]
  records = played(decisions).academy
  tab = open_game(decisions)
  tab.click("Ledger")
  for column, school in School.all {
    theory = records.theory(school)
    cells = tab.texts(css("tbody td:nth-child({column + 2})")).reversed()
    expect cells.size == 16
    for at, fact in records.findings() {
      said = theory.ideas()
        .flat_map(idea => idea.implies())
        .filter(finding => finding.question == fact.question)
      errors =
        Set.of(said.filter(finding => finding != fact)).keys().map(error => " said {error.text}")
      mark = if said.is_empty() {
        "? silent"
      } else if errors.is_empty() {
        "✓ fits"
      } else if said.last() == fact {
        "✗ excused"
      } else {
        "✗ conflict"
      }

      expect cells[at] == mark + errors.join("")
    }
  }
}

// Whether each fact has five marks, each on one line, and nothing is cut off or has to be scrolled.
fn is_all_readable(tab: BrowserTab, facts: Int) -> Bool {
  marks = tab.bounding_boxes(css(".register .mark"))
  marks.size == 5 * facts
    and marks.all(mark => mark.height < 28.0)
    and ["html", ".register", ".register td"].all(part => not tab.overflows_horizontally(css(part)))
}

test "on a phone, all five marks of season 10's twelve facts can be read" {
  tab = open_game(road_to_hello[..9].map(decision => decision))
  tab.resize(390, 800)
  tab.click("Ledger")
  expect is_all_readable(tab, 12)
}

// The widths are on both sides of each change in the layout.
test "at any width, the longest ledger can all be read, and says whose each mark is" {
  tab = open_game(road_to_every_fact)
  tab.click("Ledger")
  for width in [320, 360, 390, 480, 639, 640, 641, 740, 767, 768, 769, 992, 993, 1100, 1280] {
    tab.resize(width, 800)
    expect (width, is_all_readable(tab, 16)) == (width, true)

    // A theory is named either above its column or beside each of its marks.
    (headers, labels) = (tab.texts(css("thead th")), tab.texts(css("tbody .theory")))
    titles = School.all.map(school => Text(school.title))
    if labels.is_empty() {
      expect headers[1..] == titles and tab.bounding_box(css("thead")).height > 20.0
    } else {
      expect labels == List.filled(16, titles).flat_map(row => row)
    }
  }
}
