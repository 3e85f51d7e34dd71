// Sets a tab up. `open_tab` is enough for a test that needs a mouse and nothing saved.
import json
import test_tabs { BrowserTab, open_blank_tab, open_tab }
import ../rules/recipes { SlabNumber }
import ../rules/trail { Trail }

pub fn open_page(
  slab: Int? = none,
  size: (Int, Int) = (1280, 800),
  has_touch: Bool = false,
  saved: Str? = none,
) -> BrowserTab {
  tab = open_blank_tab()
  if has_touch { tab.add_touch_screen() }
  tab.resize(size.0, size.1)
  if saved is some(text) { tab.store(:local, "riverbed", text) }
  tab.visit(if slab is some(number) { "/?slab={number}" } else { "/" })
  tab
}

pub fn open_with_chalk(number: Int) -> BrowserTab {
  tab = open_tab("/?slab={number}")
  tab.click("Chalk")
  tab
}

// The page hears of this as it would of another tab's work. A tab that's asleep doesn't hear.
pub fn put_on_slab(
  tab: BrowserTab,
  number: SlabNumber,
  trails: List<Trail>,
  is_heard: Bool = true,
) {
  saved = "\{\"slabs\": [[{number}, \{\"trails\": {json.encode(trails)}}]]}"
  tab.store(:local, "riverbed", saved, is_heard: is_heard)
}
