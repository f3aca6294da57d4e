// Opening the page in a browser that a test has set up. For a fresh one, `open_tab` will do.
import test_tabs { BrowserTab, open_blank_tab }

// `saved` has the text of each of the player's own puzzles, whose ids are 1, 2 and so on.
pub fn open_page(
  address: Str,
  saved: [Str] = [],
  window: (Int, Int)? = none,
  has_touch: Bool = false,
) -> BrowserTab {
  tab = open_blank_tab()
  if has_touch { tab.add_touch_screen() }
  if window is some((width, height)) { tab.resize(width, height) }

  // A file can only be stored while the page is open.
  if not saved.is_empty() { tab.visit("/") }
  for index, text in saved { tab.store_file(key_of(index + 1), text.bytes) }
  tab.visit(address)
  tab
}

pub fn saved_text(tab: BrowserTab, id: Int) -> Text? { tab.stored_file(key_of(id))?.text() }

fn key_of(id: Int) -> Text { "green-with-envy-puzzles/{id}" }
