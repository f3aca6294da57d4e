import test_tabs { BrowserTab, css, open_tab, wait }

import ./making {
  add_to_order, build_the_line, caption, link, my_puzzles, on_street, open_workshop, shoot_up,
  start_puzzle, type_place,
}
import ./opening { open_page, saved_text }
import ./playing { start_shot, verdict }
import ./rules/building { line_as_sent }

with test_tabs

fn delete_in(tab: BrowserTab, title: Str, answer: Str) {
  tab.click("Puzzles")
  tab.click("Delete {title}")
  tab.click(answer)
  tab.click("Close")
}

test "a puzzle is saved from its first edit, and a refused edit isn't one" {
  set_time_limit(120s)
  tab = open_workshop()
  type_place(tab, :ada, "0", "271")
  expect my_puzzles(tab).is_empty()
  tab.type("Story", "a")
  tab.visit("/")
  expect my_puzzles(tab) == ["My street: Not won yet"]
}

test "deleting one puzzle asks first, and leaves the others and their links" {
  set_time_limit(180s)
  tab = open_workshop()
  build_the_line(tab)
  tab.click("Try it")
  shoot_up(tab, [10, 15])
  sent = link(tab) else ""
  start_puzzle(tab)
  tab.type("Title", "Hank alone")
  type_place(tab, :hank, "0", "100")
  add_to_order(tab, [:hank])
  tab.click("Try it")
  shoot_up(tab, [10, 10, 10, 10])
  expect verdict(tab) == ["Out of shots", "Hank was next."] and link(tab) is none
  delete_in(tab, "Hank alone", "Cancel")
  expect my_puzzles(tab) == ["Hank alone: Not won yet", "My street: Par 2"]
  delete_in(tab, "Hank alone", "Delete")
  expect on_street(tab) == ["Gus"]
  tab.reload()
  expect my_puzzles(tab) == ["My street: Par 2"]
  tab.click("Puzzles")
  expect tab.count(css(".mine .plan .face")) == 4
  tab.click(css(".mine a"))
  expect caption(tab) == "Workshop · Par 2" and link(tab) == sent
  delete_in(tab, "My street", "Delete")
  tab.visit(sent)
  expect caption(tab) == "Shared puzzle · Par 2" and my_puzzles(tab).is_empty()
}

test "a puzzle that's damaged in storage costs no other, and is kept until it's deleted" {
  set_time_limit(120s)
  broken = each(line_as_sent.first_bytes(99), line_as_sent.replace(`"y":-100`, `"y":50`))
  tab = open_page("/", saved: [line_as_sent, broken])
  expect my_puzzles(tab) == ["Damaged puzzle: Can’t be read", "My street: Par 2"]
  tab.visit("/?try=2")
  expect tab.texts(css("h2")) == ["This puzzle is damaged"] and tab.address() == "/?workshop=2"
  tab.visit("/?workshop=1")
  tab.type("Title", "Sound")
  expect saved_text(tab, 2) == broken
  delete_in(tab, "Damaged puzzle", "Delete")
  tab.reload()
  expect my_puzzles(tab) == ["Sound: Par 2"]
}

test "deleting the damaged puzzle that's open leaves an empty workshop" {
  tab = open_page("/?workshop=1", saved: ["junk"])
  expect tab.texts(css("h2")) == ["This puzzle is damaged"]
  delete_in(tab, "Damaged puzzle", "Delete")
  expect on_street(tab) == ["Gus"] and tab.address() == "/?workshop=1"
}

test "a saved win that doesn't win gives no par or link" {
  set_time_limit(120s)
  tab = open_page("/?workshop=1", saved: [line_as_sent.replace(`"power":15`, `"power":5`)])
  expect link(tab) is none and my_puzzles(tab) == ["My street: Not won yet"]
}

test "a link, whole or damaged, leaves the saved puzzles as they were" {
  set_time_limit(120s)
  tab = open_page("/?workshop=1", saved: [line_as_sent])
  sent = link(tab) else ""
  for cut in [0, 1, 10] {
    tab.visit(sent[..sent.size - cut])
    expect my_puzzles(tab) == ["My street: Par 2"]
  }

  expect saved_text(tab, 1) == line_as_sent
}

test "two tabs that win their own puzzles at the same time both keep their wins" {
  set_time_limit(120s)
  unwon = line_as_sent.cut_text(`"shots"`).0 + `"shots":[]}`
  one = open_page("/?try=1", saved: [unwon, unwon])
  other = open_tab("/?try=2")
  for tab in [one, other] { start_shot(tab, 0.0, 30) }
  wait(4s)
  one.reload()
  expect my_puzzles(one) == ["My street: Par 1", "My street: Par 1"]
}

test "with storage full, the page says so, and a puzzle can still be built and sent" {
  set_time_limit(120s)
  tab = open_workshop()
  tab.set_storage_full(true)
  build_the_line(tab)
  expect tab.has_text(css("body"), "saved")
  tab.click("Try it")
  shoot_up(tab, [30])
  expect link(tab) is not none
}
