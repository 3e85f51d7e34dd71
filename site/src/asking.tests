import test_tabs { BrowserTab, css, open_tab }
import ./rules/helpers { point }
import ./rules/puzzle { Puzzle }
import ./testing/player { chalk, hold, lay_by_hint, trace_trail }
import ./testing/reading { expect_chalk, expect_tally, film_of, holds_chalk, save_of }
import ./testing/tabs { open_with_chalk, put_on_slab }

with test_tabs

fn open_and_ask(number: Int) -> BrowserTab {
  tab = open_tab("/?slab={number}")
  tab.click("Who's left?")
  tab
}

fn expect_unasked(tab: BrowserTab) {
  expect tab.texts(css("#who-is-left button")) == ["Who's left?"]
  expect_plain_cards(tab)
}

fn expect_plain_cards(tab: BrowserTab) {
  expect tab.count(css(".tray :is(.to-find, .gray, [aria-description])")) == 0
}

// `numbers` are for the allosaur, iguanodon, hopper, sauropod, lame raptor and crocodile. A card
// with 0 has to be gray, and show no number.
fn expect_left(tab: BrowserTab, line: Str, numbers: [Int; 6]) {
  expect tab.texts(css("#who-is-left")) == [line] and not tab.is_visible("Who's left?")
  for i, animal in Animal.all {
    card = ".tray .{animal.name}"
    seen = (
      tab.texts(css("{card} .to-find")).join(" "),
      tab.count(css("{card}.gray")),
      tab.attribute(css(card), "aria-description") else "",
    )
    expected: (Text, Int, Text) = match numbers[i] {
      0 => ("", 1, "None left to find")
      1 => ("1", 0, "1 trail still to find")
      else => ("{numbers[i]}", 0, "{numbers[i]} trails still to find")
    }

    expect (animal, seen) == (animal, expected)
  }
}

test "asking says who's left, saves nothing and is no step, and a loose template finds nothing" {
  tab = open_tab("/")
  expect_unasked(tab)
  tab.click("Who's left?")
  expect_left(tab, "2 trails still to find", [1, 1, 0, 0, 0, 0])
  expect tab.is_disabled("Undo") and tab.stored_keys(:local) == []
  tab.click("Slabs")
  expect tab.texts(css(".shelf small"))[0] == "31 prints"
  tab.click("Close")

  tab.click("Lay Allosaur template")
  expect tab.has_text(css(".laid small"), "missing")
  expect_left(tab, "2 trails still to find", [1, 1, 0, 0, 0, 0])
}

test "asking leaves the templates, the chalk, the save, Undo, Redo and what's in hand as they were" {
  tab = open_with_chalk(76)
  lay_by_hint(tab)
  chalk(tab, [(866, 536)])
  for title in ["Hopper", "Crocodile"] { tab.click("Lay {title} template") }
  tab.click("Undo")
  has_chalk = each(false, true)
  tab.click(if has_chalk { "Chalk" } else { css(".laid .hopper .plain") })
  work = css("#tally, .advice, .laid li, .reading")
  (shown, saved) = (tab.texts(work), save_of(tab))

  tab.click("Who's left?")
  expect tab.texts(work) == shown and save_of(tab) == saved
  expect holds_chalk(tab) == has_chalk and tab.is_enabled("Redo")
  expect_chalk(tab, [(866, 536)])
  tab.click("Undo")
  expect tab.texts(css(".laid strong")) == ["Sauropod"]
}

test "hints bring the numbers down, and Undo and lifting bring them up again" {
  tab = open_and_ask(5)
  expect_left(tab, "5 trails still to find", [2, 1, 0, 2, 0, 0])
  lay_by_hint(tab)
  expect_tally(tab, "16 of 63")
  expect_left(tab, "4 trails still to find", [2, 1, 0, 1, 0, 0])
  lay_by_hint(tab)
  expect_tally(tab, "32 of 63")
  expect_left(tab, "3 trails still to find", [2, 1, 0, 0, 0, 0])
  tab.click("Undo")
  expect_left(tab, "4 trails still to find", [2, 1, 0, 1, 0, 0])
  tab.click("Lift all templates")
  expect_left(tab, "5 trails still to find", [2, 1, 0, 2, 0, 0])
}

test "a trail that's found by hand counts until it's moved off, as it does in the tally" {
  tab = open_and_ask(1)
  trace_trail(tab, Puzzle(1).answer[0])
  expect_left(tab, "1 trail still to find", [0, 1, 0, 0, 0, 0])
  film = film_of(tab)
  hold(tab, film, film + point(0.0, -200.0))
  expect_tally(tab, "0 of 31")
  expect_left(tab, "2 trails still to find", [1, 1, 0, 0, 0, 0])
  tab.pointer_up()
  expect_left(tab, "2 trails still to find", [1, 1, 0, 0, 0, 0])
}

test "a trail that's laid through chalk counts, and a refusal changes no number" {
  tab = open_and_ask(3)
  expect_left(tab, "3 trails still to find", [0, 2, 0, 0, 1, 0])
  tab.click("Chalk")
  chalk(tab, [(803, 71), (637, 123), (458, 266), (297, 501)])
  tab.click("Lay Iguanodon template")
  expect_tally(tab, "16 of 44")
  expect_left(tab, "2 trails still to find", [0, 1, 0, 0, 1, 0])

  second = [(1053, 238), (837, 353), (531, 450), (235, 331)]
  chalk(tab, second)
  tab.click("Lay Lame raptor template")
  expect tab.count(css(".refusal")) == 1 and tab.texts(css(".laid strong")) == ["Iguanodon"]
  expect_chalk(tab, second)
  expect_left(tab, "2 trails still to find", [0, 1, 0, 0, 1, 0])

  tab.click("Lay Iguanodon template")
  expect_tally(tab, "34 of 44")
  expect_left(tab, "1 trail still to find", [0, 0, 0, 0, 1, 0])
}

test "two templates on the very same prints count once" {
  tab = open_tab("/?slab=3")
  first = Puzzle(3).answer.first_where(trail => trail.feet()
      .any(foot => { foot.at.distance_to(point(803.0, 71.0)) < 4.0 }))
    else panic("no trail has that print")
  put_on_slab(tab, 3, [first, first])
  tab.reload()
  tab.click("Who's left?")
  expect_tally(tab, "0 of 44")
  expect_left(tab, "2 trails still to find", [0, 1, 0, 0, 1, 0])
}

test "nothing is asked or told while the animals walk, and after that every trail is found" {
  tab = open_tab("/")
  asks_first = each(true, false)
  if asks_first { tab.click("Who's left?") }
  for _ in 0..2 { lay_by_hint(tab) }
  expect tab.count(css(".ghost-animal")) == 2
  expect tab.count(css("#who-is-left")) == 0
  expect_plain_cards(tab)
  tab.click("Show templates")
  if not asks_first { tab.click("Who's left?") }
  expect_left(tab, "Every trail is found", [0, 0, 0, 0, 0, 0])
}

test "each tab asks for itself, counts another's finds, and forgets with a reload or another slab" {
  (tab, other) = (open_and_ask(76), open_tab("/?slab=76"))
  expect_left(tab, "6 trails still to find", [3, 1, 0, 1, 1, 0])
  expect_unasked(other)
  lay_by_hint(other)
  expect_left(tab, "5 trails still to find", [3, 1, 0, 0, 1, 0])
  expect_unasked(other)

  if each(true, false) {
    tab.reload()
  } else {
    tab.click("Slabs")
    tab.click(css(".shelf a[href$='=2']"))
    expect_unasked(tab)
    tab.back()
  }

  expect_tally(tab, "16 of 77")
  expect_unasked(tab)
}

test "the keyboard alone can ask, and the focus stays with the answer" {
  tab = open_tab("/?slab=7")
  if each(false, true) { tab.press("c") }
  for _ in 0..20 {
    if not tab.is_focused("Who's left?") { tab.press("tab") }
  }

  tab.press(each("enter", "space"))
  expect_left(tab, "6 trails still to find", [1, 1, 1, 1, 1, 1])
  expect tab.is_focused(css("#who-is-left"))
  tab.press("tab")
  expect tab.is_focused("Chalk")
}

test "a gray card still lays its template" {
  tab = open_and_ask(1)
  tab.click("Lay Hopper template")
  expect tab.texts(css(".laid strong")) == ["Hopper"]
  expect_left(tab, "2 trails still to find", [1, 1, 0, 0, 0, 0])
}

test "the help says what the button does" {
  tab = open_tab("/")
  tab.click("How to play")
  expect tab.has_text(css("dialog"), `Press "Who's left?" in the notebook.`)
}
