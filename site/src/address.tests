import test_tabs { css, open_tab }

with test_tabs

test "each slab has its own templates, and the page opens at the last that was worked on" {
  tab = open_tab("/?slab=3")
  tab.click("Lay Hopper template")
  tab.visit("/?slab=1")
  expect tab.is_visible("Low Water") and tab.count(css(".template")) == 0
  tab.visit("/")
  expect tab.is_visible("Standing Pools") and tab.texts(css(".laid strong")) == ["Hopper"]
  expect tab.address() == "/?slab=3"
}

test "an address with no such slab opens the first" {
  expect open_tab("/?slab={each("0", "1000", "-3", "mud", "")}").is_visible("Low Water")
}

test "the first slab's address gives a friend the first slab" {
  friend = open_tab("/?slab=3", browser: "friend")
  friend.click("Lay Hopper template")
  friend.visit(open_tab("/").address())
  expect friend.texts(css(".eyebrow")) == ["Slab 1"]
}

test "however the page is opened, its address names the slab that it shows" {
  set_time_limit(120s)
  latest = each(1, 3)
  tab = open_tab("/?slab={latest}")
  tab.click("Lay Hopper template")
  for (query, shown) in [
    ("", latest), ("?slab=", latest), ("?slab=0", latest), ("?slab=1000", latest),
    ("?slab=mud", latest), ("?slab=2", 2), ("?slab=999", 999),
  ] {
    tab.visit("/{query}")
    expect tab.texts(css(".eyebrow")) == ["Slab {shown}"] and tab.address() == "/?slab={shown}"
  }
}
