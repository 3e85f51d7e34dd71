import test_tabs { css, open_tab }
import ./rules/handling { Change, changed }
import ./rules/helpers { point }
import ./testing/player { board, hold, press_at, slide_to, solve }
import ./testing/reading { expect_tally, is_drawn_at, place_of }
import ./testing/tabs { open_page, put_on_slab }

with test_tabs

test "a whole drag is one step to undo, and a mere press is none" {
  tab = open_tab("/")
  expect tab.is_disabled("Undo") and tab.is_disabled("Redo")
  tab.click("Lay Allosaur template")
  hold(tab, point(500.0, 400.0), point(500.0, 300.0))
  tab.point_at(board(), 500.0, 200.0)
  tab.pointer_up()
  press_at(tab, point(500.0, 200.0))
  tab.click("Undo")
  expect is_drawn_at(tab, ".bow", 600.0, 400.0)
  tab.click("Redo")
  expect is_drawn_at(tab, ".bow", 600.0, 200.0)
  tab.click("Undo")
  tab.click("Undo")
  expect tab.count(css(".template")) == 0 and tab.is_disabled("Undo")
}

test "undoing a lift doesn't swap the template in hand for another" {
  tab = open_tab("/")
  for title in ["Allosaur", "Hopper", "Sauropod"] { tab.click("Lay {title} template") }
  tab.click("Lift template 1")
  tab.click(css(".laid .sauropod .plain"))
  tab.click("Undo")
  tab.press("x")
  expect tab.texts(css(".laid strong")) == ["Allosaur", "Hopper"]
}

test "through any Undo or Redo, a template stays in hand for as long as it's on the slab" {
  set_time_limit(120s)
  (lifted, held) = (each(1..=3), each(1..=2))
  tab = open_tab("/")
  for title in ["Allosaur", "Hopper", "Sauropod"] { tab.click("Lay {title} template") }
  tab.press("up")
  tab.click("Lift template {lifted}")
  for (key, times) in [("ctrl+z", 4), ("ctrl+y", 4)] {
    for _ in 0..times {
      tab.press("escape")
      for _ in 0..held { tab.press("n") }
      in_hand = css(".laid [aria-pressed=true] strong")
      before = tab.texts(in_hand)
      tab.press(key)
      laid = tab.texts(css(".laid strong"))
      expect tab.texts(in_hand) == before.filter(title => laid.has(title))
    }
  }
}

test "a template settles back on its own prints, but not on another's" {
  tab = open_tab("/")
  trail = Puzzle(1).answer[0]
  put_on_slab(tab, 1, [trail])
  tab.press("n")
  near_miss = place_of(tab, ".ring.back") + point(0.0, 16.0)
  slide_to(tab, near_miss)
  expect tab.texts(css(".laid small")) == ["Fits 12 prints"]

  put_on_slab(tab, 1, [changed(trail, Change { shift: point(0.0, 100.0) }), trail])
  tab.press("n")
  slide_to(tab, near_miss)
  expect is_drawn_at(tab, ".ring.back", near_miss.x, near_miss.y)
  expect tab.texts(css(".laid .sound small")) == ["Fits 12 prints"]
}

test "a solved slab survives a reload, and lifting everything can be undone" {
  tab = open_tab("/")
  solve(tab, 1)
  tab.reload()
  expect tab.count(css(".ghost-animal")) == 2
  tab.click("Lift all templates")
  expect_tally(tab, "0 of 31")
  tab.click("Undo")
  expect tab.count(css(".ghost-animal")) == 2
}

test "each slab has its own templates, and the page opens at the last that was worked on" {
  tab = open_tab("/?slab=3")
  tab.click("Lay Hopper template")
  tab.visit("/?slab=1")
  expect tab.is_visible("Low Water") and tab.count(css(".template")) == 0
  tab.visit("/")
  expect tab.is_visible("Standing Pools") and tab.texts(css(".laid strong")) == ["Hopper"]
  expect tab.address() == "/?slab=3"
}

test "an address with no such slab opens the first" {
  expect open_tab("/?slab={each("0", "1000", "-3", "mud", "")}").is_visible("Low Water")
}

test "the first slab's address gives a friend the first slab" {
  friend = open_tab("/?slab=3", browser: "friend")
  friend.click("Lay Hopper template")
  friend.visit(open_tab("/").address())
  expect friend.texts(css(".eyebrow")) == ["Slab 1"]
}

test "however the page is opened, its address names the slab that it shows" {
  set_time_limit(120s)
  latest = each(1, 3)
  tab = open_tab("/?slab={latest}")
  tab.click("Lay Hopper template")
  for (query, shown) in [
    ("", latest), ("?slab=", latest), ("?slab=0", latest), ("?slab=1000", latest),
    ("?slab=mud", latest), ("?slab=2", 2), ("?slab=999", 999),
  ] {
    tab.visit("/{query}")
    expect tab.texts(css(".eyebrow")) == ["Slab {shown}"] and tab.address() == "/?slab={shown}"
  }
}

test "two tabs share their work, and neither can undo the other's" {
  (one, other) = (open_tab("/"), open_tab("/"))
  one.click("Lay Hopper template")
  other.click("Lay Sauropod template")
  expect one.texts(css(".laid strong")) == ["Hopper", "Sauropod"] and one.is_disabled("Undo")
  one.click("Lift all templates")
  expect other.count(css(".template")) == 0 and other.count(css(".controls")) == 0
}

test "a move on another slab, in another tab, doesn't cost this one its Undo" {
  (one, other) = (open_tab("/?slab=1"), open_tab("/?slab=2"))
  one.click("Lay Hopper template")
  one.click("Lift all templates")
  other.click("Lay Sauropod template")
  expect one.is_enabled("Undo")
  one.click("Undo")
  expect one.texts(css(".laid strong")) == ["Hopper"]
  expect other.texts(css(".laid strong")) == ["Sauropod"]
}

type Pursuit = holding | dragging | undoing | following_a_hint | looking_at_the_answer

test "whatever a tab is in the middle of, work on another slab changes nothing that it shows" {
  set_time_limit(120s)
  (one, other) = (open_tab("/?slab=1"), open_tab("/?slab=2"))
  one.click("Lay Allosaur template")
  match each(Pursuit.all) {
    :holding => one.press("up")
    :dragging => hold(one, point(500.0, 400.0), point(500.0, 150.0))
    :undoing => one.click("Undo")
    :following_a_hint => one.click("Hint")
    :looking_at_the_answer => {
      put_on_slab(one, 1, Puzzle(1).answer)
      one.click("Show templates")
    }
  }

  before = one.screen()
  for button in ["Lay Hopper template", "Lift all templates", "Undo"] {
    other.click(button)
    expect one.screen() == before
  }
}

test "a tab that slept through another's work doesn't write over it" {
  tab = open_tab("/")
  tab.click("Lay Hopper template")
  put_on_slab(tab, 1, [Puzzle(1).answer[0]], is_heard: false)
  tab.click(each("Lay Sauropod template", "Undo", "Lift all templates", "Turn around"))
  expect tab.texts(css(".laid strong")) == ["Allosaur"] and tab.is_disabled("Undo")
  tab.click("Lay Sauropod template")
  tab.reload()
  expect tab.texts(css(".laid strong")) == ["Allosaur", "Sauropod"]
}

test "a template that another tab lifts in the middle of a drag stays lifted" {
  (one, other) = (open_tab("/"), open_tab("/"))
  one.click("Lay Allosaur template")
  hold(one, point(500.0, 400.0), point(500.0, 300.0))
  other.click("Lift template 1")
  one.point_at(board(), 500.0, 200.0)
  one.pointer_up()
  expect one.count(css(".template")) == 0
}

test "the game can be played when what was saved is damaged, or nothing can be saved" {
  tab = open_page(saved: `{"slabs": 7`)
  tab.set_storage_full(true)
  tab.click("Lay Hopper template")
  tab.click("Lay Sauropod template")
  expect tab.texts(css(".laid strong")) == ["Hopper", "Sauropod"]
}

test "moves that couldn't be saved aren't taken for another tab's, and are saved once there's room" {
  tab = open_tab("/")
  tab.click("Lay Hopper template")
  tab.set_storage_full(true)
  tab.click("Lay Sauropod template")
  tab.click("Lay Crocodile template")
  tab.set_storage_full(false)
  tab.click("Lay Allosaur template")
  expect tab.is_enabled("Undo")
  tab.reload()
  expect tab.texts(css(".laid strong")) == ["Hopper", "Sauropod", "Crocodile", "Allosaur"]
}
