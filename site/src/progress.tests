import test_tabs { css, open_tab }
import ./rules/helpers { point }
import ./testing/player { board, hold, solve }
import ./testing/reading { expect_tally, save_of }
import ./testing/tabs { open_page, put_on_slab }

with test_tabs

// The first version of the page saved this, with its numbers cut short. Don't bring it up to date.
const first_save = """
  \{"slabs":[[1,\{"trails":[
  \{"animal":"allosaur","middle":\{"x":651.97,"y":479.27},"heading":290.16,"stride":183.94,"bend":-0.0},
  \{"animal":"iguanodon","middle":\{"x":518.41,"y":543.33},"heading":64.56,"stride":114.67,"bend":-0.0}
  ],"was_solved":true}]],"latest":1}
  """

test "what the first version saved still solves its slab, and outlasts work on another" {
  tab = open_page(saved: first_save)
  expect tab.is_visible("2 animals crossed the riverbed")
  tab.click("Next slab")
  tab.click("Lay Hopper template")
  tab.visit("/?slab=1")
  expect tab.is_visible("2 animals crossed the riverbed")
  tab.click("Slabs")
  expect tab.texts(css(".shelf small"))[..2] == ["Solved", "0 of 48 prints explained"]
}

test "a trail that can't be read doesn't cost the work on another slab" {
  long_step = `{"animal":"hopper","middle":{"x":600,"y":400},"heading":90,"stride":141,"bend":0}`
  tab = open_page(saved: first_save.replace("]],", "],[2,\{\"trails\":[{long_step}]}]],"))
  expect tab.count(css(".ghost-animal")) == 2
  tab.click("Lift all templates")
  tab.reload()
  tab.click("Slabs")
  expect tab.texts(css(".shelf small"))[..2] == ["Solved", "48 prints"]
}

test "a saved trail that is past its limits is never laid" {
  (within, beyond, others, explained) =
    each(("183.94", "210.01", 1, 19), ("114.67", "104.99", 1, 12), ("-0.0", "8.01", 0, 0))
  tab = open_page(saved: first_save.replace(within, beyond))
  expect tab.count(css(".template")) == others and tab.count(css(".ghost-animal")) == 0
  expect_tally(tab, "{explained} of 31")
}

test "the shelf lists neither a slab whose only trail can't be read, nor one that there isn't" {
  sound =
    `{"trails":[{"animal":"hopper","middle":{"x":600,"y":400},"heading":90,"stride":140,"bend":0}]}`
  damaged = sound.replace("140", "141")
  tab = open_page(saved: "\{\"slabs\":[[76,{damaged}],[999,{sound}],[1000,{sound}]]}")
  tab.click("Slabs")
  expect tab.texts(css(".entry strong")) == ["Slab 999"]

  // Only a move writes the save, even one that was only partly read.
  before = save_of(tab) else ""
  tab.click(css(".entry a"))
  expect tab.texts(css(".laid strong")) == ["Hopper"]
  expect save_of(tab) == before and before.contains(damaged)
}

test "a save that was only partly read is set aside before it's written over" {
  damaged = first_save.replace("183.94", "210.01")
  tab = open_page(saved: damaged)
  tab.click("Lay Hopper template")
  expect tab.stored(:local, "riverbed.replaced") == damaged
}

test "a solved slab survives a reload, and lifting everything can be undone" {
  tab = open_tab("/")
  solve(tab, 1)
  tab.reload()
  expect tab.count(css(".ghost-animal")) == 2
  tab.click("Lift all templates")
  expect_tally(tab, "0 of 31")
  tab.click("Undo")
  expect tab.count(css(".ghost-animal")) == 2
}

test "two tabs share their work, and neither can undo the other's" {
  (one, other) = (open_tab("/"), open_tab("/"))
  one.click("Lay Hopper template")
  other.click("Lay Sauropod template")
  expect one.texts(css(".laid strong")) == ["Hopper", "Sauropod"] and one.is_disabled("Undo")
  one.click("Lift all templates")
  expect other.count(css(".template")) == 0 and other.count(css(".controls")) == 0
}

test "a move on another slab, in another tab, doesn't cost this one its Undo" {
  (one, other) = (open_tab("/?slab=1"), open_tab("/?slab=2"))
  one.click("Lay Hopper template")
  one.click("Lift all templates")
  other.click("Lay Sauropod template")
  expect one.is_enabled("Undo")
  one.click("Undo")
  expect one.texts(css(".laid strong")) == ["Hopper"]
  expect other.texts(css(".laid strong")) == ["Sauropod"]
}

type Pursuit = holding | dragging | undoing | following_a_hint | looking_at_the_answer

test "whatever a tab is in the middle of, work on another slab changes nothing that it shows" {
  set_time_limit(120s)
  (one, other) = (open_tab("/?slab=1"), open_tab("/?slab=2"))
  one.click("Lay Allosaur template")
  match each(Pursuit.all) {
    :holding => one.press("up")
    :dragging => hold(one, point(500.0, 400.0), point(500.0, 150.0))
    :undoing => one.click("Undo")
    :following_a_hint => one.click("Hint")
    :looking_at_the_answer => {
      put_on_slab(one, 1, Puzzle(1).answer)
      one.click("Show templates")
    }
  }

  before = one.screen()
  for button in ["Lay Hopper template", "Lift all templates", "Undo"] {
    other.click(button)
    expect one.screen() == before
  }
}

test "a tab that slept through another's work doesn't write over it" {
  tab = open_tab("/")
  tab.click("Lay Hopper template")
  put_on_slab(tab, 1, [Puzzle(1).answer[0]], is_heard: false)
  tab.click(each("Lay Sauropod template", "Undo", "Lift all templates", "Turn around"))
  expect tab.texts(css(".laid strong")) == ["Allosaur"] and tab.is_disabled("Undo")
  tab.click("Lay Sauropod template")
  tab.reload()
  expect tab.texts(css(".laid strong")) == ["Allosaur", "Sauropod"]
}

test "a template that another tab lifts in the middle of a drag stays lifted" {
  (one, other) = (open_tab("/"), open_tab("/"))
  one.click("Lay Allosaur template")
  hold(one, point(500.0, 400.0), point(500.0, 300.0))
  other.click("Lift template 1")
  one.point_at(board(), 500.0, 200.0)
  one.pointer_up()
  expect one.count(css(".template")) == 0
}

test "the game can be played when what was saved is damaged, or nothing can be saved" {
  tab = open_page(saved: `{"slabs": 7`)
  tab.set_storage_full(true)
  tab.click("Lay Hopper template")
  tab.click("Lay Sauropod template")
  expect tab.texts(css(".laid strong")) == ["Hopper", "Sauropod"]
}

test "moves that couldn't be saved aren't taken for another tab's, and are saved once there's room" {
  tab = open_tab("/")
  tab.click("Lay Hopper template")
  tab.set_storage_full(true)
  tab.click("Lay Sauropod template")
  tab.click("Lay Crocodile template")
  tab.set_storage_full(false)
  tab.click("Lay Allosaur template")
  expect tab.is_enabled("Undo")
  tab.reload()
  expect tab.texts(css(".laid strong")) == ["Hopper", "Sauropod", "Crocodile", "Allosaur"]
}
