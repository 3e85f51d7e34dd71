import test_tabs { css, open_tab }
import ../rules/helpers { point }
import ../testing/player { drag }
import ../testing/reading { is_drawn_at }

with test_tabs

test "a template's feet are drawn in its animal's rhythm, and are dotted in the river" {
  tab = open_tab("/")
  tab.click("Lay Sauropod template")
  drag(tab, point(500.0, 400.0), point(500.0, 60.0))
  feet = List.filled_by(tab.count(css(".foot")), i => ".foot:nth-of-type({i + 3})")

  // At a stride of 210, these are the four feet of the middle stride. The left ones are in the
  // water.
  for (x, y, landing) in [
    (547.5, 22.0, "hidden"), (652.5, 98.0, "missing"), (591.6, 22.0, "hidden"),
    (696.6, 98.0, "missing"),
  ] {
    foot = feet.first_where(foot => is_drawn_at(tab, foot, x, y)) else panic("no foot at {x}, {y}")
    expect tab.count(css("{foot}.{landing}")) == 1
  }
}
