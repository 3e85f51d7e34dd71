import test_tabs { BrowserTab, css, open_tab }
import ../rules/geometry { Point }
import ../rules/puzzle { Puzzle }
import ../rules/recipes { named_slabs }
import ../testing/reading { is_drawn_at }

with test_tabs

// Among them, the named slabs have from 1 to 4 pools, and from 0 to 4 breaks.
const some_slabs = [1, 2, 3, 4, 5, 6, 7, 8, 9, 500, 999]

fn points_of(tab: BrowserTab, selector: Str) -> List<Point> {
  path = (tab.attribute(css(selector), "d") else "").replace("h 0", "")
  numbers = path.words().list().filter_map(word => word.to_float())
  List.filled_by(numbers.size / 2, i => Point { x: numbers[2 * i], y: numbers[2 * i + 1] })
}

fn is_drawn_through(tab: BrowserTab, selector: Str, points: [Point]) -> Bool {
  drawn = points_of(tab, selector)
  drawn.size == points.size
    and List.filled_by(drawn.size, i => drawn[i].distance_to(points[i])).all(gap => gap < 0.1)
}

// Each pool and each break is in a group of its own. This finds the one after `earlier` others.
fn nth(class: Str, earlier: Int) -> Text {
  ".scenery > :nth-child({earlier + 1} of :has(> .{class})) > .{class}"
}

test "every pool and every break is drawn, just where the rules excuse a print" {
  set_time_limit(120s)
  number = each(some_slabs)
  tab = open_tab("/?slab={number}")
  rock = Puzzle(number).slab.rock
  expect is_drawn_through(tab, ".rock", rock.shore.corners)
  expect is_drawn_through(tab, "#shore path", rock.shore.corners)
  for (class, outlines) in [("pool", rock.pools), ("broken", rock.breaks)] {
    expect tab.count(css(".{class}")) == outlines.size
    for i, outline in outlines { expect is_drawn_through(tab, nth(class, i), outline.corners) }
  }

  // A path's numbers don't say where it ends up. The boxes do, whatever the styles and transforms.
  scene = tab.bounding_box(css(".scenery"))
  outlines = [rock.shore] + rock.breaks + rock.pools
  boxes = tab.bounding_boxes(css(".rock, .broken, .pool"))
  expect boxes.size == outlines.size
  for i, box in boxes {
    (xs, ys) =
      (outlines[i].corners.map(corner => corner.x), outlines[i].corners.map(corner => corner.y))
    scale = 1200.0 / scene.width
    expect ((box.x - scene.x) * scale).is_near(xs.min() else 0.0, 1.0)
    expect ((box.y - scene.y) * scale).is_near(ys.min() else 0.0, 1.0)
    expect ((box.x + box.width - scene.x) * scale).is_near(xs.max() else 0.0, 1.0)
    expect ((box.y + box.height - scene.y) * scale).is_near(ys.max() else 0.0, 1.0)
  }
}

test "every print that has to be claimed can be seen, even on the most crowded slab" {
  set_time_limit(120s)
  number = each(1, 7, 8, 999)
  tab = open_tab("/?slab={number}")
  prints = Puzzle(number).slab.prints
  scene = tab.bounding_box(css(".scenery"))
  boxes = tab.bounding_boxes(css(".print"))
  expect boxes.size == prints.size
  for i, box in boxes {
    middle = Point { x: box.x + box.width / 2.0 - scene.x, y: box.y + box.height / 2.0 - scene.y }
    expect (middle * (1200.0 / scene.width)).distance_to(prints[i].at) < 3.0
    expect box.width * (1200.0 / scene.width) > 10.0
  }
}

test "each card on the shelf is a picture of its own slab" {
  tab = open_tab("/")
  tab.click("Slabs")
  for number in 1..=named_slabs {
    card = ".shelf li:nth-child({number})"
    slab = Puzzle(number).slab
    expect is_drawn_through(tab, "{card} .rock", slab.rock.shore.corners)
    expect is_drawn_through(tab, "{card} .dots", slab.prints.map(print => print.at))
    expect tab.count(css("{card} .water")) == slab.rock.pools.size
    expect tab.count(css("{card} .gap")) == slab.rock.breaks.size
  }
}

test "every print is drawn in its place, and shows its animal and its way unless it's a hollow" {
  tab = open_tab("/?slab=6")
  prints = Puzzle(6).slab.prints
  expect tab.count(css(".print")) == prints.size
  for i, print in prints {
    drawn = ".print.{print.wear.name}:nth-child({i + 1})"
    expect is_drawn_at(tab, drawn, print.at.x, print.at.y)
    if print.wear == :hollow { continue }
    expect tab.attribute(css(drawn), "d") == sole(print.animal, print.limb)
    transform = tab.attribute(css(drawn), "transform") else ""
    expect transform.contains("rotate({print.heading.to_fixed(1)})")
    expect transform.contains("scale(-") == (print.side == :left)
  }
}
