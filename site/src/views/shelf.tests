import test_tabs { BrowserTab, css, open_tab }
import ../testing/near_misses { Attempt }
import ../testing/player { lay_by_hint, solve }
import ../testing/reading { expect_in_sight, save_of }
import ../testing/tabs { open_page, put_on_slab }

with test_tabs

test "the shelf opens a slab, and Back returns to the work that was left" {
  tab = open_tab("/")
  tab.click("Lay Hopper template")
  tab.click("Slabs")
  expect tab.texts(css(".shelf small"))[..3]
    == ["0 of 31 prints explained", "48 prints", "44 prints"]
  tab.click(css(".shelf li:nth-child(4) a"))
  expect tab.is_visible("Frost Damage") and tab.count(css("dialog")) == 0
  expect tab.count(css(".template")) == 0 and tab.is_disabled("Undo")
  tab.click("Lay Sauropod template")
  tab.back()
  expect tab.texts(css(".laid strong")) == ["Hopper"] and tab.is_disabled("Undo")
}

test "a solved slab leads to the next, and stays marked after it's cleared" {
  tab = open_tab("/")
  solve(tab, 1)
  tab.click("Next slab")
  expect tab.is_visible("The Long Bend") and tab.count(css(".ghost-animal")) == 0
  tab.back()
  tab.click("Lift all templates")
  tab.click("Slabs")
  expect tab.texts(css(".shelf small"))[..2] == ["Solved", "48 prints"]
}

test "the shelf says Solved of a right answer's slab alone, and never for a near miss" {
  set_time_limit(120s)
  (number, title) = each((1, "1. Low Water"), (3, "3. Standing Pools"), (9, "Slab 9"))
  tab = open_tab("/?slab={number}")
  tab.set_frame_rate(4)
  for attempt in Attempt.all {
    put_on_slab(tab, number, attempt.trails(number))

    // This has the page save the attempt for itself.
    tab.click("Lay Hopper template")
    tab.click("Undo")
    tab.click("Slabs")
    marked = tab.texts(css(".shelf li:has(.solved) strong"))
    expected: List<Text> = if attempt.is_right { ["{title}"] } else { [] }
    expect (attempt, marked) == (attempt, expected)
    tab.click("Close")
  }
}

test "a begun slab's card gives its tally, until its templates are lifted" {
  tab = open_tab("/?slab=2")
  lay_by_hint(tab)
  tab.click("Slabs")
  expect tab.texts(css(".shelf small"))[..2] == ["31 prints", "20 of 48 prints explained"]
  tab.click("Close")
  tab.click("Lift all templates")
  tab.click("Slabs")
  expect tab.texts(css(".shelf small"))[..2] == ["31 prints", "48 prints"]
}

test "the shelf's tally is the notebook's, whatever is wrong with the answer" {
  set_time_limit(120s)
  tab = open_tab("/?slab=3")
  for attempt in Attempt.all.filter(attempt => not attempt.is_right and attempt != :nothing) {
    put_on_slab(tab, 3, attempt.trails(3))
    tally = tab.texts(css("#tally"))
    tab.click("Slabs")
    expect (attempt, tab.texts(css(".shelf [aria-current] small"))) == (attempt, tally)
    tab.click("Close")
  }
}

fn entries(tab: BrowserTab) -> List<Text> { tab.texts(css(".entry")) }
fn entry(number: Int) -> Text { css(".entry a[href='?slab={number}']") }

fn listed(tab: BrowserTab) -> List<Text> {
  tab.click("Slabs")
  shown = entries(tab)
  tab.click("Close")
  shown
}

test "a slab downriver that has only been looked at isn't listed" {
  tab = open_tab("/?slab=500")
  tab.click("Slabs")
  expect tab.count(css(".shelf a")) == 8 and tab.count(css(".shelf ul")) == 1
  expect not tab.is_visible("Your slabs downriver")
  tab.click("Close")
  tab.click("Lay Hopper template")
  tab.click("Slabs")
  expect tab.count(css(".shelf a")) == 9 and tab.is_visible("Your slabs downriver")
}

fn play_on_four_slabs() -> BrowserTab {
  tab = open_tab("/?slab=112")
  tab.set_frame_rate(4)
  tab.click("Lay Hopper template")
  for (number, trails) in [(76, 1), (9, recipe(9).animals.size), (2, 1)] {
    tab.visit("/?slab={number}")
    for _ in 0..trails { lay_by_hint(tab) }
  }

  tab
}

const solved_9 = "Slab 9 Solved"
const begun_76 = "Slab 76 16 of 77 prints explained"
const begun_112 = "Slab 112 0 of 81 prints explained"

test "the shelf lists the slabs downriver that are begun or solved, and leads back to them" {
  set_time_limit(120s)
  tab = play_on_four_slabs()
  saved = save_of(tab)
  tab.click("Slabs")
  expect entries(tab) == [solved_9, begun_76, begun_112]
  expect tab.texts(css(".cards small"))[..2] == ["31 prints", "20 of 48 prints explained"]
  expect tab.texts(css(".shelf [aria-current] strong")) == ["2. The Long Bend"]

  if each(true, false) { tab.click(entry(76)) } else { tab.press_in(entry(76), "enter") }
  expect tab.address() == "/?slab=76" and tab.count(css("dialog")) == 0
  expect tab.texts(css(".laid li")) == ["Sauropod Fits 16 prints"]
  tab.click("Slabs")
  expect tab.texts(css(".shelf [aria-current] strong")) == ["Slab 76"]
  expect save_of(tab) == saved
}

test "a slab that's cleared leaves the list until that's undone, unless it has been solved" {
  set_time_limit(120s)
  tab = play_on_four_slabs()
  for number in [9, 76] {
    tab.visit("/?slab={number}")
    tab.click("Lift all templates")
  }

  expect listed(tab) == [solved_9, begun_112]
  tab.click("Undo")
  expect listed(tab) == [solved_9, begun_76, begun_112]
}

test "an open shelf follows the work of other tabs" {
  set_time_limit(120s)
  (tab, one, other) = (open_tab("/"), open_tab("/?slab=112"), open_tab("/?slab=76"))
  for each_tab in [tab, one, other] { each_tab.set_frame_rate(4) }
  tab.click("Slabs")
  one.click("Lay Hopper template")
  lay_by_hint(other)
  expect entries(tab) == [begun_76, begun_112]
  other.click("Lift all templates")
  expect entries(tab) == [begun_112]
}

test "the shelf of a tab that slept has the work that it missed" {
  tab = open_tab("/")
  put_on_slab(tab, 76, Attempt.exact.trails(76)[..1], is_heard: false)
  expect listed(tab) == [begun_76]
}

test "opening the shelf doesn't cost the moves that couldn't be saved" {
  tab = open_tab("/")
  if each(true, false) { tab.click("Lay Hopper template") }
  tab.visit("/?slab=112")
  tab.set_storage_full(true)
  tab.click("Lay Hopper template")
  expect listed(tab) == [begun_112]
  expect tab.texts(css(".laid strong")) == ["Hopper"] and tab.is_enabled("Undo")
}

test "keys that are pressed on the shelf don't reach the template in hand" {
  tab = open_tab("/?slab=112")
  tab.click("Lay Hopper template")
  saved = save_of(tab)
  tab.click("Slabs")
  for key in ["down", "up", "x", "delete", "h", "h", "ctrl+z", "enter"] {
    tab.press_in(entry(112), key)
  }

  expect tab.count(css("dialog")) == 0 and save_of(tab) == saved
}

const solved_work = `{"was_solved":true}`

const begun_work =
  `{"trails":[{"animal":"hopper","middle":{"x":600,"y":400},"heading":90,"stride":115,"bend":0}]}`

// A save that has this work on every slab downriver.
fn all_downriver(work: Str) -> Text {
  slabs = List.filled_by(991, i => "[{9 + i},{work}]")
  "\{\"slabs\":[{slabs.join(",")}]}"
}

test "with all 991 listed, a phone reaches the last entry and both buttons" {
  set_time_limit(120s)
  (work, size) = each((solved_work, (390, 800)), (begun_work, (320, 568)), (begun_work, (844, 390)))
  tab = open_page(size: size, has_touch: true, saved: all_downriver(work))
  tab.click("Slabs")
  expect_in_sight(tab, ["Close"], ".shelf", size)
  tab.scroll_by(css(".shelf h2"), 0.0, 1500.0)
  expect_in_sight(tab, ["Somewhere downriver"], ".shelf", size)
  expect tab.texts(css(".entry strong"))[..2] == ["Slab 9", "Slab 10"]

  // The shelf opens promptly because it makes so few of the slabs.
  expect tab.count(css(".entry")) < 50

  tab.scroll_by(css(".entries"), 0.0, 100_000.0)
  expect tab.texts(css(".entry strong")).last() == "Slab 999"
  expect_in_sight(tab, [entry(999)], ".shelf", size)
  expect tab.count(css(".entry")) < 50
  expect not tab.overflows_horizontally(css("html, .shelf, .entries, .shelf a"))
  tab.tap(entry(999))
  expect tab.address() == "/?slab=999" and tab.count(css("dialog")) == 0
}

test "a long list leaves no slab out as it's scrolled" {
  set_time_limit(120s)
  tab = open_page(size: (390, 800), has_touch: true, saved: all_downriver(solved_work))
  tab.click("Slabs")
  var seen = Set<Text>()
  for _ in 0..200 {
    for shown in entries(tab) { seen.add(shown) }
    if seen.has("Slab 999 Solved") { break }
    tab.scroll_by(css(".entries"), 0.0, 400.0)
  }

  expect seen == Set.of(List.filled_by(991, i => "Slab {9 + i} Solved"))
}

test "the keyboard gets past the entries that were drawn at first" {
  set_time_limit(120s)
  tab = open_page(size: (390, 800), has_touch: true, saved: all_downriver(begun_work))
  tab.click("Slabs")
  tab.focus("Somewhere downriver")
  for _ in 9..=70 { tab.press("tab") }
  expect tab.is_focused(entry(70))
  tab.press("enter")
  expect tab.address() == "/?slab=70"
}

test "a slab downriver has an address that brings it back" {
  tab = open_tab("/")
  tab.click("Slabs")
  tab.click("Somewhere downriver")
  expect tab.is_visible("Downriver")
  friend = open_tab(tab.address(), browser: "friend")
  expect friend.attribute(css(".rock"), "d") == tab.attribute(css(".rock"), "d")
}

test "the last slab leads back to the first" {
  tab = open_tab("/?slab=999")
  put_on_slab(tab, 999, Attempt.exact.trails(999))
  tab.click("Next slab")
  expect tab.address() == "/?slab=1"
}
