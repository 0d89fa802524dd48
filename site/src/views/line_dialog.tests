import test_tabs { css }
import ../pages { bar_lengths, column, open_study }
import ../rules/examples { small_study }

with test_tabs

test "a line is replayed at every quantity up to the most that was used" {
  tab = open_study(small_study(), at: "Quantities")
  tab.click("Explain Swab")
  north = ".candidates.side-first"
  expect column(tab, north, 2) == ["1,000", "1,000", "750", "750", "250", "250", "250", "0"]
  expect column(tab, north, 3) == ["$0", "$0", "$0", "$25", "$50", "$125", "$200", "$275"]
  expect tab.texts(css("{north} .sum"))[3..6] == ["$400", "$175", "$250"]
  expect tab.texts(css("{north} tr:has(.badge) td:first-child")) == ["4"]
  expect tab.is_visible("A local addition would cost another $25 a year.")
}

test "a quantity below an essential's is marked, however cheap it is" {
  tab = open_study(small_study(), at: "Quantities")
  tab.click("Explain Forceps at North")
  expect tab.texts(css(".loss .sum")) == ["$125", "$750"]
  expect tab.texts(css(".loss .badge")) == ["Too few", "In the pack"]
  tab.click("Close")
  expect tab.count(css(".candidates")) == 0
}

test "the bars split each quantity's cost into waste and trips" {
  tab = open_study(small_study(), at: "Quantities")
  tab.click("Explain Swab")

  // At North, four swabs waste $50 and cost $125 in trips, and the longest bar is $500.
  expect bar_lengths(tab, ".side-first tr:has(.badge) .track i", ".track") == [10.0, 25.0]
}
