import test_tabs { css, open_tab }
import ../rules/helpers { point }
import ../rules/puzzle { Puzzle }
import ../rules/trail { Trail }
import ../testing/near_misses { Attempt }
import ../testing/player { chalk, drag, lay_by_hint, trace_trail }
import ../testing/reading { expect_tally, is_drawn_at, place_of }
import ../testing/tabs { put_on_slab }

with test_tabs

// The first slab has 12 prints of an allosaur, and 19 of an iguanodon.
test "the tally, the list and the advice follow the work" {
  tab = open_tab("/")
  expect_tally(tab, "0 of 31")
  expect tab.has_text(css(".advice"), "Pick a template")

  trace_trail(tab, Puzzle(1).answer[0])
  expect_tally(tab, "12 of 31")
  expect tab.attribute(css("progress"), "value") == "12"
    and tab.attribute(css("progress"), "max") == "31"
  expect tab.texts(css(".laid .sound small")) == ["Fits 12 prints"]
  expect tab.texts(css(".reading")) == ["290° west", "1.84 m", "straight"]
  expect tab.has_text(css(".advice"), "Who left the rest?")

  tab.click("Lift template 1")
  expect_tally(tab, "0 of 31")
  expect tab.count(css(".template")) == 0
}

test "a template that misses says by how many feet, and explains nothing" {
  tab = open_tab("/")
  tab.click("Lay Allosaur template")
  drag(tab, point(500.0, 400.0), point(500.0, 150.0))
  expect tab.texts(css(".laid small")) == ["On 0 prints, 11 missing"]
  expect tab.count(css(".foot.missing")) == 11
  expect tab.has_text(css(".advice"), "Slide the film")
  drag(tab, point(500.0, 150.0), point(500.0, 0.0))
  expect tab.texts(css(".laid small")) == ["Not on the rock"]
}

test "two templates on one trail share its prints, and neither explains them" {
  tab = open_tab("/")
  trace_trail(tab, Puzzle(1).answer[0])

  // A template doesn't settle on prints that are taken, so this one has to be put there exactly.
  trace_trail(tab, Puzzle(1).answer[0], slip: point(0.0, 0.0))
  expect tab.texts(css(".laid small")) == ["On 12 prints, 12 shared", "On 12 prints, 12 shared"]
  expect_tally(tab, "0 of 31")
  expect tab.count(css(".sound")) == 0
  expect tab.count(css(".contested")) == 12 and tab.has_text(css(".advice"), "circled prints")
  for i, print in Puzzle(1).slab.prints.filter(print => print.animal == :allosaur) {
    circle = css(".contested:nth-child({i + 1})")
    expect tab.attribute(circle, "cx")?.to_float()?.is_near(print.at.x, 0.1) == true
    expect tab.attribute(circle, "cy")?.to_float()?.is_near(print.at.y, 0.1) == true
  }
}

test "a row of the list picks up or lifts its own template" {
  tab = open_tab("/")
  for title in ["Allosaur", "Hopper", "Sauropod"] { tab.click("Lay {title} template") }
  tab.click("Lift template 2")
  expect tab.texts(css(".laid strong")) == ["Allosaur", "Sauropod"]
  tab.click(css(".laid .sauropod .plain"))
  expect is_drawn_at(tab, ".sauropod .bow", 600.0, 310.0)
}

test "the sliders turn, stretch and bend the template, within the animal's limits" {
  tab = open_tab("/")
  tab.click("Lay Allosaur template")
  expect tab.attribute("Stride", "min") == "150" and tab.attribute("Stride", "max") == "210"
  expect tab.attribute("Bend", "min") == "-8" and tab.attribute("Bend", "max") == "8"
  tab.type("Heading", "180")
  tab.type("Stride", "200")
  expect is_drawn_at(tab, ".ring.front", 589.0, 650.0)
  tab.type("Bend", "-4")
  expect tab.texts(css(".reading")) == ["180° south", "2.00 m", "4.0°/m left"]
  tab.click("Turn around")
  expect tab.texts(css(".reading")) == ["0° north", "2.00 m", "4.0°/m right"]
}

test "the advice offers the chalk and then says how to use it, and the help explains it" {
  tab = open_tab("/")
  expect tab.has_text(css(".advice"), "or chalk four")
  tab.click("Chalk")
  for place in [(865, 570), (788, 517), (692, 504), (613, 454)] {
    expect tab.has_text(css(".advice"), "Tap four prints")
    chalk(tab, [place])
  }

  expect tab.has_text(css(".advice"), "Pick an animal's card")
  tab.click("Lay Allosaur template")
  tab.click("Chalk")
  expect tab.has_text(css(".advice"), "or chalk four")
  tab.click("How to play")
  tab.click(css("summary"))
  expect tab.has_text(css("dialog"), "Or use chalk.")
    and tab.has_text(css(".keys"), "Chalk a print")
}

test "chalk changes neither the tally nor a hint" {
  (plain, chalked) = (open_tab("/?slab=76"), open_tab("/?slab=76", browser: "other"))
  chalked.click("Chalk")
  chalk(chalked, [(704, 714), (866, 536)])
  for button in ["Hint", "Lay it for me", "Hint"] {
    for tab in [plain, chalked] { tab.click(button) }
    expect chalked.texts(css("#tally, .laid li")) == plain.texts(css("#tally, .laid li"))
    if button != "Hint" { continue }
    expect chalked.texts(css(".advice")) == plain.texts(css(".advice"))
    for n in 1..=4 {
      expect place_of(chalked, ".clue:nth-child({n})") == place_of(plain, ".clue:nth-child({n})")
    }
  }
}

test "with chalk in hand and no print left to chalk, the advice says what's wrong instead" {
  (attempt, advice) =
    each((Attempt.last_doubled, "circled prints"), (Attempt.spare_on_rock, "Lift it off"))
  tab = open_tab("/")
  put_on_slab(tab, 1, attempt.trails(1))
  tab.click("Chalk")
  expect tab.has_text(css(".advice"), advice)
}

test "with a trail one print short, the advice is to move a template, and a hint mends it" {
  tab = open_tab("/?slab=7")
  others = Puzzle(7).answer.filter(trail => trail.animal != :allosaur)
  put_on_slab(tab, 7, others)
  expect_tally(tab, "87 of 97")
  expect tab.texts(css(".advice"))
    == ["Who left the rest? Pick another template, or chalk four prints of one trail."]

  put_on_slab(tab, 7, others + [Trail(:allosaur, point(664.668, 517.58), 143.425, 182.594, -1.03)])
  expect_tally(tab, "96 of 97")
  expect tab.texts(css(".advice"))
    == ["Only 1 print is left, so a laid template may have to move. A hint can mend it."]

  lay_by_hint(tab)
  expect tab.count(css(".ghost-animal")) == 6
}

test "with two trails each a print short, the advice counts both prints" {
  tab = open_tab("/?slab=6")
  raptors = [
    Trail(:raptor, point(802.0, 409.0), 81.1, 150.0, -3.46),
    Trail(:raptor, point(793.0, 227.0), 122.3, 140.0, 2.71),
  ]

  put_on_slab(tab, 6, Puzzle(6).answer.filter(trail => trail.animal != :raptor) + raptors)
  expect_tally(tab, "70 of 72")
  expect tab.texts(css(".advice"))
    == ["Only 2 prints are left, so a laid template may have to move. A hint can mend it."]
}
