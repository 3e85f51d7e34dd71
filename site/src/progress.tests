import test_tabs { css }
import ./testing/reading { expect_tally, save_of }
import ./testing/tabs { open_page }

with test_tabs

// The first version of the page saved this, with its numbers cut short. Don't bring it up to date.
const first_save = """
  \{"slabs":[[1,\{"trails":[
  \{"animal":"allosaur","middle":\{"x":651.97,"y":479.27},"heading":290.16,"stride":183.94,"bend":-0.0},
  \{"animal":"iguanodon","middle":\{"x":518.41,"y":543.33},"heading":64.56,"stride":114.67,"bend":-0.0}
  ],"was_solved":true}]],"latest":1}
  """

test "what the first version saved still solves its slab, and outlasts work on another" {
  tab = open_page(saved: first_save)
  expect tab.is_visible("2 animals crossed the riverbed")
  tab.click("Next slab")
  tab.click("Lay Hopper template")
  tab.visit("/?slab=1")
  expect tab.is_visible("2 animals crossed the riverbed")
  tab.click("Slabs")
  expect tab.texts(css(".shelf small"))[..2] == ["Solved", "0 of 48 prints explained"]
}

test "a trail that can't be read doesn't cost the work on another slab" {
  long_step = `{"animal":"hopper","middle":{"x":600,"y":400},"heading":90,"stride":141,"bend":0}`
  tab = open_page(saved: first_save.replace("]],", "],[2,\{\"trails\":[{long_step}]}]],"))
  expect tab.count(css(".ghost-animal")) == 2
  tab.click("Lift all templates")
  tab.reload()
  tab.click("Slabs")
  expect tab.texts(css(".shelf small"))[..2] == ["Solved", "48 prints"]
}

test "a saved trail that is past its limits is never laid" {
  (within, beyond, others, explained) =
    each(("183.94", "210.01", 1, 19), ("114.67", "104.99", 1, 12), ("-0.0", "8.01", 0, 0))
  tab = open_page(saved: first_save.replace(within, beyond))
  expect tab.count(css(".template")) == others and tab.count(css(".ghost-animal")) == 0
  expect_tally(tab, "{explained} of 31")
}

test "the shelf lists neither a slab whose only trail can't be read, nor one that there isn't" {
  sound =
    `{"trails":[{"animal":"hopper","middle":{"x":600,"y":400},"heading":90,"stride":140,"bend":0}]}`
  damaged = sound.replace("140", "141")
  tab = open_page(saved: "\{\"slabs\":[[76,{damaged}],[999,{sound}],[1000,{sound}]]}")
  tab.click("Slabs")
  expect tab.texts(css(".entry strong")) == ["Slab 999"]

  // Only a move writes the save, even one that was only partly read.
  before = save_of(tab) else ""
  tab.click(css(".entry a"))
  expect tab.texts(css(".laid strong")) == ["Hopper"]
  expect save_of(tab) == before and before.contains(damaged)
}

test "a save that was only partly read is set aside before it's written over" {
  damaged = first_save.replace("183.94", "210.01")
  tab = open_page(saved: damaged)
  tab.click("Lay Hopper template")
  expect tab.stored(:local, "riverbed.replaced") == damaged
}
