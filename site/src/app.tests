import test_tabs { css, open_tab }
import ./rules/recipes { named_slabs, recipe }
import ./testing/player { chalk, solve }
import ./testing/reading { expect_tally }

with test_tabs

test "the example in README.md solves the first slab" {
  tab = open_tab("/?slab=1")
  tab.click("Chalk")
  chalk(tab, [(93, 265), (172, 315), (268, 328), (347, 378)])
  tab.click("Lay Allosaur template")
  expect_tally(tab, "12 of 31")
  chalk(tab, [(171, 680), (244, 701), (274, 631), (348, 653)])
  tab.click("Lay Iguanodon template")
  expect tab.is_visible("2 animals crossed the riverbed") and tab.count(css(".ghost-animal")) == 2
}

test "nothing that is pressed at random breaks the page" {
  set_time_limit(120s)
  open_tab("/").run_random_steps(80)
}

test "every named slab can be solved by hand" {
  set_time_limit(300s)
  number = each(2..=named_slabs)
  tab = open_tab("/?slab={number}")
  tab.set_frame_rate(4)
  solve(tab, number)
  expect tab.texts(css(".findings strong"))
    == recipe(number).animals.map(animal => "{animal.title}")
}
