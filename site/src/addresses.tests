import test_tabs { css, open_tab }

import ./making { caption, my_puzzles }
import ./playing { aim_of, place_of, shoot, title }

with test_tabs

test "a win leads to the next puzzle, and Back returns" {
  tab = open_tab("/?puzzle=1")
  shoot(tab, -15.0, 30)
  tab.click("Next puzzle")
  expect title(tab) == "Word Gets Around"
    and tab.texts(css(".caption")) == ["Puzzle 2 of 12 · Par 1"]
  expect aim_of(tab) == ["0.0°", "40%"] and place_of(tab, "gus") == "translate(0 300)"
  tab.back()
  expect title(tab) == "The New Mower"
}

test "Back returns to a puzzle that was won at the bare address" {
  tab = open_tab("/")
  shoot(tab, -15.0, 30)
  tab.click("Next puzzle")
  tab.back()
  expect title(tab) == "The New Mower"
}

test "an address that names no puzzle opens the first" {
  tab = open_tab(each("/?puzzle=0", "/?puzzle=13", "/?street=501", "/?street=elm"))
  expect title(tab) == "The New Mower"
}

test "wherever a visit begins, its puzzle keeps its place in the history as stars are won" {
  set_time_limit(120s)
  tab = open_tab(each("/", "/?puzzle=13", "/?street=elm", "/?from=mail#top", "/?puzzle=1"))
  tab.click("Puzzles")
  tab.click(css("b", text: "6. Tea with Grandma"))
  tab.store(:local, "green-with-envy", `{"best":{"level 1":3,"level 2":3}}`)
  tab.back()
  expect title(tab) == "The New Mower"
  tab.reload()
  expect title(tab) == "The New Mower"
  tab.forward()
  expect title(tab) == "Tea with Grandma"
}

test "a shared address opens the street that it always has" {
  tab = open_tab("/?street=42")
  expect title(tab) == "Juniper Circle" and tab.texts(css(".caption")) == ["Street 42 · Par 1"]
  expect tab.texts(css(".goal .who")) == ["Ben", "Dev", "Iris", "Spare Elsa"]
  expect place_of(tab, "grandma") == "translate(67 157)"
}

test "the last level leads to the first street" {
  set_time_limit(120s)
  tab = open_tab("/?puzzle=12")
  shoot(tab, 8.0, 60)
  shoot(tab, -48.5, 25)
  tab.click("Next puzzle")
  expect tab.address().ends_with("?street=1") and title(tab) == "Clover Court"
}

test "an address that names several things opens one of them, and stays as it was typed" {
  (address, heading) = each(
    ("/?street=42&puzzle=3", "Puzzle 3 of 12 · Par 1: The Long Way Round"),
    ("/?puzzle=99&street=42", "Street 42 · Par 1: Juniper Circle"),
    ("/?shared=junk&puzzle=2", "Puzzle 2 of 12 · Par 1: Word Gets Around"),
    ("/?shared=junk&puzzle=99", "This link is damaged"),
  )

  tab = open_tab(address)
  expect tab.texts(css(".caption, h2")).join(": ") == heading and tab.address() == address
}

test "a trial of a puzzle that isn't there becomes an empty workshop, and saves nothing" {
  tab = open_tab(each("/?try=nothing", "/?try=other&workshop=nothing"))
  expect tab.address() == "/?workshop=nothing" and caption(tab) == "Workshop · Not won yet"
  expect tab.texts(css("h2, .next-step p")) == ["My street", "Put someone in the order first."]
  expect my_puzzles(tab).is_empty()
}
