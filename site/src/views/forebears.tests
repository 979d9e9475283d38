import test_tabs { BrowserTab, css }
import ../helpers { family_after }
import ../page_helpers { open_with_family }

with test_tabs

// Reads each row's name, generation and number hatched.
fn rows_shown(tab: BrowserTab) -> List<Text> {
  cells = tab.texts(css(".forebears tbody :is(th, td):not(:empty)"))
  cells.chunks(5).map(row => "{row[0]} {row[3]} {row[4]}")
}

test "the fathers are listed in order, and each keeps his own row when they're sorted" {
  tab = open_with_family(family_after([25, 5, 12, none]))
  expect rows_shown(tab) == ["Ember 1 25", "Tamarind 2 5", "Reed 3 12"]
  tab.click("Hatched, of 30")
  expect rows_shown(tab) == ["Tamarind 2 5", "Reed 3 12", "Ember 1 25"]
  tab.click("Hatched, of 30")
  expect rows_shown(tab) == ["Ember 1 25", "Reed 3 12", "Tamarind 2 5"]
}
