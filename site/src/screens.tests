// How the page is laid out, on screens of every size.
import test_tabs { BoundingBox, BrowserTab, css, wait }
import ./rules/animals { Animal }
import ./rules/handling { Change, changed }
import ./rules/puzzle { Puzzle }
import ./testing/player { board, chalk, lay_by_hint }
import ./testing/reading { expect_chalk, expect_in_sight, expect_tally, is_in_window, lies_inside }
import ./testing/tabs { open_page, put_on_slab }

with test_tabs

const screens = [(360, 640), (390, 800), (820, 1180), (844, 390), (1024, 768), (1920, 1080)]

test "the slab and the whole tray show at once, on any screen" {
  (width, height) = each(screens)
  tab = open_page(size: (width, height), has_touch: true)
  tab.click("Lay Allosaur template")
  expect not tab.overflows_horizontally(css("html"))
  (slab, tray) = (tab.bounding_box(css(".scenery")), tab.bounding_box(css(".tray")))
  expect slab.y >= 0.0
    and slab.y + slab.height <= tray.y + 1.0
    and tray.y + tray.height <= F64(height) + 1.0
}

test "nothing in the notebook is cut off at the side, on any screen" {
  set_time_limit(120s)
  (width, height) = each(screens)
  tab = open_page(slab: 7, size: (width, height), has_touch: true)
  tab.set_frame_rate(4)
  answer = Puzzle(7).answer
  loose = answer.map(trail => changed(trail, Change { turn: 20.0 }))
  for trails in [loose, answer + answer, answer] {
    put_on_slab(tab, 7, trails)
    expect not tab.overflows_horizontally(css(".notebook"))
    tab.press("n")
    expect not tab.overflows_horizontally(css(".notebook, .laid li, .laid .plain"))
  }
}

test "on a tablet, a lame raptor's row still shows the button that lifts it" {
  tab = open_page(size: (1024, 768), has_touch: true)
  tab.click("Lay Lame raptor template")
  (button, notebook) = (tab.bounding_box("Lift template 1"), tab.bounding_box(css(".notebook")))
  expect button.x + button.width <= notebook.x + notebook.width
}

// The browser rounds its layout, so edges that only meet can seem to cross by a hair.
fn inset(box: BoundingBox, by: F64) -> BoundingBox {
  BoundingBox {
    x: box.x + by,
    y: box.y + by,
    width: box.width - 2.0 * by,
    height: box.height - 2.0 * by,
  }
}

fn names_outside_their_cards(tab: BrowserTab) -> List<Text> {
  cards = tab.bounding_boxes(css(".tray button"))
  names = tab.bounding_boxes(css(".tray strong"))
  var outside = List<Text>()
  for i, animal in Animal.all {
    if not lies_inside(names[i], cards[i]) { outside.push(animal.title) }
  }

  outside
}

test "on a small screen, each of the tray's names lies inside its card" {
  (width, height) = each((320, 568), (360, 640), (520, 600), (844, 390))
  expect names_outside_their_cards(open_page(size: (width, height), has_touch: true)) == []
}

// The widths are close together where room is short. With the heights, they give each layout.
const widths = [
  320, 340, 359, 360, 375, 390, 430, 480, 520, 568, 616, 617, 667, 705, 844, 992, 993, 1280, 1920,
]

const heights = [320, 480, 568, 640, 800, 1180]

test "from 320 pixels wide, the whole tray shows, with each name whole, readable and in its card" {
  set_time_limit(300s)
  height = each(heights)
  tab = open_page(size: (320, height), has_touch: true)
  tab.set_frame_rate(4)
  for width in widths {
    tab.resize(width, height)
    expect (width, names_outside_their_cards(tab)) == (width, [])
    expect tab.texts(css(".tray strong")) == Animal.all.map(animal => "{animal.title}")
    expect not tab.overflows_horizontally(css("html, .tray, .tray strong"))
    expect tab.bounding_boxes(css(".tray strong")).all(name => name.height >= 11.0)
    cards = tab.bounding_boxes(css(".tray button"))
    for i, card in cards {
      expect is_in_window(card, (width, height))
        and not cards[..i].any(other => other.overlaps(card))
    }
  }
}

test "from 320 pixels wide, each card's number is readable, in its card and clear of its name" {
  set_time_limit(300s)
  height = each(heights)
  tab = open_page(slab: 7, size: (320, height), has_touch: true)
  tab.set_frame_rate(4)
  tab.click("Who's left?")
  for width in widths {
    tab.resize(width, height)
    expect (width, cards_with_bad_numbers(tab)) == (width, [])
    expect not tab.overflows_horizontally(css("html, .to-find, .notebook"))
  }
}

fn cards_with_bad_numbers(tab: BrowserTab) -> List<Text> {
  cards = tab.bounding_boxes(css(".tray button"))
  names = tab.bounding_boxes(css(".tray strong"))
  numbers = tab.bounding_boxes(css(".to-find"))
  var bad = List<Text>()
  for i, animal in Animal.all {
    number = numbers[i]
    if number.height < 18.0 or not lies_inside(number, cards[i]) or number.overlaps(names[i]) {
      bad.push(animal.title)
    }
  }

  bad
}

// The slab's widths were measured before the cards had numbers.
test "the cards' numbers take no room from the slab or the names" {
  set_time_limit(120s)
  (width, height, slab_width) =
    each((320, 568, 212.2), (390, 800, 365.3), (844, 390, 369.3), (1280, 720, 784.9))
  tab = open_page(slab: 7, size: (width, height), has_touch: true)
  expect tab.bounding_box(css(".scenery")).width >= slab_width
  tab.press_in("Who's left?", "enter")
  expect tab.texts(css(".to-find")) == List.filled(6, Text("1"))
  expect tab.bounding_box(css(".scenery")).width >= slab_width
  expect cards_with_bad_numbers(tab) == [] and names_outside_their_cards(tab) == []
  expect not tab.overflows_horizontally(css(".tray, .tray strong, .to-find"))
}

test "on a phone, no zoom button hides a print" {
  set_time_limit(120s)
  (width, height) = each((390, 800), (360, 640), (320, 568))
  tab = open_page(size: (width, height), has_touch: true)
  for number in [76, 8, 112] {
    tab.visit("/?slab={number}")
    prints = tab.bounding_boxes(css(".print"))
    for label in ["Zoom in", "Zoom out", "Show all"] {
      button = tab.bounding_box(label)
      expect (number, label, prints.count(print => print.overlaps(button))) == (number, label, 0)
    }
  }
}

// Every slab's prints are inside the scene, as rules/puzzle.tests checks, so one slab will do.
test "from 320 pixels wide, the whole scene shows, and no button covers any of it" {
  set_time_limit(300s)
  height = each(heights)
  tab = open_page(size: (320, height), has_touch: true)
  tab.set_frame_rate(4)
  for width in widths {
    tab.resize(width, height)
    scene = inset(tab.bounding_box(css(".scenery")), 0.1)
    covering = tab.bounding_boxes(css("button")).filter(button => button.overlaps(scene))
    expect (width, covering) == (width, [])
    expect lies_inside(scene, tab.bounding_box(css(".zoomable-frame")))
    expect is_in_window(scene, (width, height))
  }
}

test "from 320 pixels wide, the title takes two lines at most" {
  set_time_limit(120s)
  tab = open_page(size: (320, 568), has_touch: true)
  tab.set_frame_rate(4)
  for width in widths {
    tab.resize(width, 568)
    expect (width, tab.bounding_box(css("h1")).height < 40.0) == (width, true)
    expect not tab.overflows_horizontally(css(".masthead, h1"))
  }
}

const phones = [
  (320, 568), (340, 640), (360, 640), (375, 667), (390, 664), (390, 800), (430, 740), (430, 932),
  (568, 320), (667, 375), (844, 390),
]

test "on a phone, the chalk's button, its count and the longest refusal show without scrolling" {
  set_time_limit(120s)
  tab = open_page(slab: 7, size: (320, 568), has_touch: true)
  tab.click("Chalk")
  chalk(
    tab,
    Puzzle(7).slab.prints[..10]
      .map(print => (print.at.x.to_int_clamped(), print.at.y.to_int_clamped())),
  )
  tab.click("Lay Lame raptor template")
  for (width, height) in phones {
    tab.resize(width, height)
    expect_in_sight(
      tab,
      ["Chalk", css("#chalked"), "Rub out", css(".refusal")],
      ".notebook",
      (width, height),
    )
  }
}

test "on a phone, prints are chalked and a trail is laid through them by touch, zoomed in or not" {
  set_time_limit(120s)
  ((width, height), is_zoomed) = (each((320, 568), (390, 800)), each(false, true))
  tab = open_page(slab: 42, size: (width, height), has_touch: true)
  tab.tap("Chalk")
  if is_zoomed { tab.tap("Zoom in") }
  wait(1s)
  scene = tab.bounding_box(css(".scenery"))
  places = [(741, 376), (737, 347), (643, 386), (643, 360)]
  for (x, y) in places {
    tab.finger_down(board(), F64(x), F64(y))
    tab.finger_up()
  }

  tab.tap("Lay Allosaur template")
  wait(1s)
  expect_chalk(tab, places)
  expect tab.texts(css(".refusal")) == ["The allosaur can't be laid through these 4 prints."]
  expect_in_sight(tab, ["Chalk", css("#chalked"), css(".refusal")], ".notebook", (width, height))
  expect tab.bounding_box(css(".scenery")) == scene
  frame = inset(tab.bounding_box(css(".zoomable-frame")), 0.1)
  expect is_in_window(frame, (width, height))
    and (is_zoomed or lies_inside(inset(scene, 0.2), frame))
  expect is_in_window(tab.bounding_box(css(".tray")), (width, height))
  expect not tab.bounding_boxes(css("button")).any(button => button.overlaps(frame))

  tab.tap("Lay Hopper template")
  expect_tally(tab, "22 of 91")
  expect tab.texts(css(".laid small")) == ["Fits 22 prints"]
  expect_chalk(tab, [])
  tab.tap("Undo")
  expect_chalk(tab, places)
}

test "on a laptop, Turn around and Next slab stay in sight, however many templates are laid" {
  set_time_limit(120s)
  (width, height) = each((1280, 720), (1024, 640), (1440, 820))
  tab = open_page(slab: 7, size: (width, height), has_touch: each(false, true))
  tab.set_frame_rate(4)
  answer = Puzzle(7).answer
  loose = answer.map(trail => changed(trail, Change { turn: 20.0 }))
  for trails in [answer[..5], loose[..5], loose + answer] {
    put_on_slab(tab, 7, trails)
    tab.press("n")
    expect_in_sight(
      tab,
      ["Who's left?", "Chalk", "Lift template 1", "Turn around"],
      ".notebook",
      (width, height),
    )
  }

  tab.click("Who's left?")
  expect_in_sight(
    tab,
    [css("#who-is-left"), "Lift template 1", "Turn around"],
    ".notebook",
    (width, height),
  )

  put_on_slab(tab, 7, answer)
  expect_in_sight(tab, ["Show templates", "Next slab"], ".notebook", (width, height))
}

test "in the list of who crossed, no line breaks between a number and its unit" {
  set_time_limit(120s)
  tab = open_page(slab: 8, size: (320, 568), has_touch: true)
  tab.set_frame_rate(4)
  for _ in 0..5 { lay_by_hint(tab) }
  expect tab.texts(css(".measure")).count(text => text.ends_with(" km/h")) == 5
  expect tab.texts(css(".measure")).count(text => text.ends_with(" m")) == 5
  for (width, height) in phones[..] + [(1280, 720)] {
    tab.resize(width, height)

    // A line is under 17 pixels high, so a measure that's taller is on two.
    broken = tab.bounding_boxes(css(".measure")).count(measure => measure.height > 17.0)
    expect (width, height, broken) == (width, height, 0)
  }
}
