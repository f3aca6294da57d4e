import test_tabs { BrowserTab, css, open_blank_tab, open_tab, wait }

import ./playing { best, shoot, start_shot_as_shown, title, verdict }

with test_tabs

test "the best stars are kept, and a new visit opens the first unsolved puzzle" {
  tab = open_tab("/")
  shoot(tab, -15.0, 30)
  expect title(tab) == "The New Mower"
  tab.click("Try again")
  shoot(tab, 180.0, 11)
  shoot(tab, -15.0, 30)
  tab.reload()
  expect title(tab) == "The New Mower"
  tab.visit("/")
  expect title(tab) == "Word Gets Around" and tab.address() == "/?puzzle=2"
  tab.click("Puzzles")
  expect tab.texts(css(".total")) == ["3 of 36 stars"]
  expect tab.count(css(".picker li:first-child .earned")) == 3
    and tab.count(css(".picker .earned")) == 3
}

test "stars that were saved earlier are shown, each on its own puzzle" {
  tab = open_blank_tab()
  tab.store(:local, "green-with-envy", `{"best":{"level 1":2,"level 3":3,"street 2":1}}`)
  tab.visit("/")
  expect title(tab) == "Word Gets Around" and best(tab) is none
  tab.visit("/?street=1")
  expect best(tab) is none
  tab.visit("/?street=2")
  expect best(tab) == "1 of 3 stars"
  tab.visit("/?puzzle=1")
  expect best(tab) == "2 of 3 stars"
  tab.click("Puzzles")
  expect tab.texts(css(".total")) == ["5 of 36 stars"]
}

fn total(tab: BrowserTab) -> Text {
  tab.click("Puzzles")
  shown = tab.texts(css(".total")).join("")
  tab.click("Close")
  shown
}

test "one damaged entry leaves the other stars on show, and they survive a win" {
  tab = open_blank_tab()
  tab.store(:local, "green-with-envy", `{"best":{"level 1":3,"level 2":7,"level 3":2}}`)
  tab.visit("/")
  expect tab.address() == "/?puzzle=2" and total(tab) == "5 of 36 stars"
  tab.visit("/?puzzle=4")
  shoot(tab, -21.0, 65)
  tab.reload()
  expect total(tab) == "8 of 36 stars"
  expect tab.stored(:local, "green-with-envy") == `{"best":{"level 1":3,"level 3":2,"level 4":3}}`
}

test "an entry that isn't a whole number from 0 to 3 counts as no stars, and can be won afresh" {
  tab = open_blank_tab()
  tab.store(
    :local,
    "green-with-envy",
    `{"best":{"level 1":"three","level 2":-1,"level 3":1.5,"level 4":null,"level 5":2,"street 2":1}}`,
  )

  tab.visit("/?street=2")
  expect total(tab) == "2 of 36 stars" and best(tab) == "1 of 3 stars"
  tab.visit("/?puzzle=1")
  shoot(tab, -15.0, 30)
  expect total(tab) == "5 of 36 stars"
  tab.visit("/?street=2")
  expect best(tab) == "1 of 3 stars"
}

test "saved text that can't be read at all shows no stars, and a win sets it aside" {
  unreadable = each(`{"best":{"level 2":3`, `{"best":[3]}`)
  tab = open_blank_tab()
  tab.store(:local, "green-with-envy", unreadable)
  tab.visit("/")
  expect total(tab) == "0 of 36 stars" and tab.stored(:local, "green-with-envy") == unreadable
  shoot(tab, -15.0, 30)
  expect tab.stored(:local, "green-with-envy") == `{"best":{"level 1":3}}`
  expect tab.stored(:local, "green-with-envy.unread") == unreadable
}

test "a win saves just the stars that it earned, and a loss saves none" {
  set_time_limit(120s)
  tab = open_tab("/?puzzle=1")
  shoot(tab, 28.5, 80)
  expect verdict(tab)[0] == "Out of order" and tab.stored(:local, "green-with-envy") is none
  tab.click("Try again")
  shoot(tab, 0.0, 5)
  shoot(tab, 180.0, 5)
  shoot(tab, -15.0, 30)
  expect verdict(tab) == ["Green with envy!", "Solved in 3 shots. Par is 1."]
  expect tab.stored(:local, "green-with-envy") == `{"best":{"level 1":1}}`
}

test "two tabs that win at the same time both keep their stars" {
  set_time_limit(120s)
  (one, other) = (open_tab("/?puzzle=1"), open_tab("/?puzzle=2"))
  for tab in [one, other] { start_shot_as_shown(tab) }

  wait(4s)
  one.click("Puzzles")
  expect one.texts(css(".total")) == ["6 of 36 stars"]
}
