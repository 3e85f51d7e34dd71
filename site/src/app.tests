import test_tabs { css, open_tab }
import ./rules/recipes { named_slabs, recipe }
import ./testing/player { solve }

with test_tabs

test "nothing that is pressed at random breaks the page" {
  set_time_limit(120s)
  open_tab("/").run_random_steps(80)
}

test "every named slab can be solved by hand" {
  set_time_limit(300s)
  number = each(2..=named_slabs)
  tab = open_tab("/?slab={number}")
  tab.set_frame_rate(4)
  solve(tab, number)
  expect tab.texts(css(".findings strong"))
    == recipe(number).animals.map(animal => "{animal.title}")
}
