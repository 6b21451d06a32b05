import test_tabs { css }
import ../helpers { open_game }

with test_tabs

test "the ledger has every fact against every theory, newest first, with excused conflicts" {
  tab = open_game([:patch(:roof, :flute), :run(:bait)])
  tab.click("Ledger")
  expect tab.texts(css("tbody td:nth-child(1)")) == [
    "it comes closer seen in season 3",
    "it ignores bait tested in season 2",
    "one steady note seen in season 2",
    "a hum seen in season 1",
  ]
  expect tab.texts(css("tbody td:nth-child(2)"))
    == ["✗ conflict said it stays put", "✓ fits", "✓ fits", "✗ excused said silence"]
  expect tab.texts(css("tbody td:nth-child(6)"))
    == ["✓ fits", "? silent", "✗ conflict said groans and scrapes", "✓ fits"]
}

test "the longest ledger that pearls can buy shows every fact" {
  tab = open_game([
    :endorse(:singer), :run(:bait), :run(:prayer), :run(:pulse), :endorse(:worm), :run(:gong),
    :endorse(:upstairs), :run(:survey), :run(:hail),
  ])
  tab.click("Ledger")
  expect tab.count(css("tbody tr")) == 16
}
