import test_tabs { css, open_tab }
import ./rules/puzzle { Puzzle }

test "every print of the slab is drawn" with test_tabs {
  tab = open_tab("/")
  expect tab.count(css(".print")) == Puzzle(7).slab.prints.size
}
