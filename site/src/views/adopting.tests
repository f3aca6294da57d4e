import json
import test_tabs { BrowserTab, becomes_true, css, open_tab, wait }

import ../making {
  add_to_order, caption, link, my_puzzles, order, refusal, shoot_up, spared, type_place,
}
import ../opening { open_page, saved_text }
import ../playing { aim_of, best, place_of, shoot, steps, verdict }
import ../rules/building { drafted, line_as_sent, line_with, put, the_line, the_rattle }

with test_tabs

const button = "Make this the goal"

fn expect_workshop(tab: BrowserTab, in_order: [Str], to_spare: [Str], par: Int) {
  expect caption(tab) == "Workshop · Par {par}" and link(tab) is not none
  expect order(tab) == List.filled_by(in_order.size, index => "{index + 1}. {in_order[index]}")
  expect spared(tab) == to_spare.map(name => "{name}")
}

test "a miss becomes the goal, is saved at once, and can be won from its link" {
  set_time_limit(120s)
  var draft = line_with([:add_to_order(:ben), :add_to_order(:ada), :spare(:cleo)])
  draft.set_title("Oops")
  draft.set_story("Not what I meant.")
  tab = open_page("/?try=1", saved: [json.encode(draft)])
  shoot_up(tab, [30])
  expect verdict(tab)[0] == "Out of order" and tab.is_focused("Try again")
  tab.click(button)
  sent = link(tab) else ""
  for _ in 0..2 {
    expect_workshop(tab, ["Ada", "Ben"], ["Cleo"], 1)
    expect link(tab) == sent and tab.texts(css("h2")) == ["Oops"]
    expect tab.value("Story") == "Not what I meant."
    expect ["gus", "ada", "ben", "cleo"].map(name => place_of(tab, name))
      == ["translate(0 300)", "translate(0 100)", "translate(0 -100)", "translate(150 0)"]
    tab.reload()
  }

  friend = open_tab(sent, browser: "friend")
  expect friend.texts(css("h2, .goal .who")) == ["Oops", "Ada", "Ben", "Spare Cleo"]
  shoot_up(friend, [30])
  expect best(friend) == "3 of 3 stars" and not friend.is_visible(button)
}

test "someone who turned is no longer spared" {
  set_time_limit(120s)
  draft = line_with([:add_to_order(:ada), :spare(:ben), :spare(:cleo)])
  tab = open_page("/?try=1", saved: [json.encode(draft)])
  shoot_up(tab, [30])
  expect verdict(tab)[0] == "Poor Ben"
  tab.click(button)
  expect_workshop(tab, ["Ada", "Ben"], ["Cleo"], 1)
}

test "it's offered once someone has turned and the pucks have stopped, and forgets a shot taken back" {
  set_time_limit(120s)
  draft = line_with([:add_to_order(:cleo)])
  tab = open_page("/?try=1", saved: [json.encode(draft)])
  expect not tab.is_visible(button)
  shoot_up(tab, [5])
  expect not tab.is_visible(button)
  tab.click("Start over")
  tab.set_frame_rate(10)
  for turned, power in [10, 15] {
    tab.type("Power", "{power}")
    tab.click("Shoot")
    expect becomes_true(4s, () => steps(tab).size > turned)
    expect tab.is_disabled("Shoot") and not tab.is_visible(button)
    wait(4s)
    expect tab.is_visible(button)
  }

  tab.click("Take back")
  tab.click(button)
  expect_workshop(tab, ["Ada"], [], 1)
}

test "repeats count and cures don't, wherever the replay has got to" {
  set_time_limit(120s)
  draft = drafted([put(:ada, 0, 100), put(:grandma, 0, -100), :add_to_order(:ada)])
  tab = open_page("/?try=1", saved: [json.encode(draft)])
  shoot_up(tab, [35])
  expect verdict(tab)[0] == "Once too often"
  tab.type("Wind through the shots", "0")
  if each(false, true) { tab.click("Replay") }
  tab.click(button)
  expect_workshop(tab, ["Ada", "Ada"], [], 1)
}

test "being tempted adds no entry" {
  set_time_limit(120s)
  draft = drafted([put(:hank, 0, 100), :add_to_order(:hank)])
  tab = open_page("/?try=1", saved: [json.encode(draft)])
  shoot_up(tab, [10])
  expect steps(tab) == ["Hank was tempted: by Gus"] and not tab.is_visible(button)
  tab.click("Edit")
  type_place(tab, :hank, "0", "-100")
  type_place(tab, :ada, "0", "100")
  tab.click("Try it")
  shoot_up(tab, [30])
  expect steps(tab) == ["Ada turned green: caught it from Gus", "Hank was tempted: by Ada"]
  tab.click(button)
  expect_workshop(tab, ["Ada"], [], 1)
}

test "four shots that ran out become a par of four, which the light bulb lines up" {
  set_time_limit(180s)
  draft = drafted([
    put(:ada, 0, 160), put(:ben, 0, 40), put(:cleo, 0, -80), put(:dev, 0, -200), put(:elsa, 150, 0),
    :add_to_order(:elsa),
  ])

  tab = open_page("/?try=1", saved: [json.encode(draft)])
  powers = [6, 5, 8, 12]
  shoot_up(tab, powers)
  expect verdict(tab)[0] == "Out of shots"
  tab.click(button)
  expect_workshop(tab, ["Ada", "Ben", "Cleo", "Dev"], [], 4)
  friend = open_tab(link(tab) else "", browser: "friend")
  friend.set_frame_rate(10)
  for power in powers {
    friend.click("Show me how")
    expect aim_of(friend) == ["0.0°", "{power}%"]
    friend.click("Shoot")
    wait(4s)
  }

  expect best(friend) == "3 of 3 stars"
}

test "the same goal keeps a shorter win and its link, and a new goal gets a new link" {
  set_time_limit(180s)
  tab = open_page("/?try=1", saved: [json.encode(the_line())])
  shoot_up(tab, [30])
  first = link(tab) else ""
  tab.click("Try again")
  shoot_up(tab, [10, 15])
  expect tab.is_focused("Copy link")
  tab.click(button)
  expect_workshop(tab, ["Ada", "Ben"], ["Cleo"], 1)
  expect link(tab) == first
  tab.click("Try it")
  shoot_up(tab, [10])
  tab.click(button)
  expect_workshop(tab, ["Ada"], ["Cleo"], 1)
  expect link(tab) != first
  tab.visit(first)
  expect tab.texts(css(".goal .who")) == ["Ada", "Ben", "Spare Cleo"]
}

test "a last shot that turned nobody isn't part of the win" {
  set_time_limit(120s)
  tab = open_page("/?try=1", saved: [json.encode(the_line())])
  shoot_up(tab, [10, 5])
  tab.click(button)
  expect_workshop(tab, ["Ada"], ["Cleo"], 1)
}

test "a chain that's too long is refused with the reason, and the attempt goes on" {
  set_time_limit(120s)
  var draft = the_rattle()
  for change in [put(:ben, 150, 0), :drop_from_order(0), :add_to_order(:ben)] {
    draft.apply(change)
  }

  tab = open_page("/?try=1", saved: [json.encode(draft)])
  shoot_up(tab, [85, 40])
  tab.click(button)
  expect refusal(tab) == "The order and those to be spared have 8 entries at most."
  expect tab.is_visible("2 shots left") and tab.is_focused(button)
  expect saved_text(tab, 1) == json.encode(draft)
  tab.click("Take back")
  expect refusal(tab) == ""
  tab.click(button)
  expect_workshop(tab, ["Ada"; 8], [], 1)
}

test "a numbered puzzle doesn't offer it, and it changes no stars and no other puzzle" {
  set_time_limit(120s)
  tab = open_page("/?puzzle=1", saved: [json.encode(the_line()), line_as_sent])
  shoot(tab, -15.0, 30)
  expect best(tab) == "3 of 3 stars" and not tab.is_visible(button)
  stars = tab.stored(:local, "green-with-envy")
  tab.visit("/?try=1")
  shoot_up(tab, [10])
  tab.click(button)
  expect my_puzzles(tab) == ["My street: Par 2", "My street: Par 1"]
  expect saved_text(tab, 2) == line_as_sent
  expect tab.stored(:local, "green-with-envy") == stars
}

test "of two tabs that try one puzzle, the other starts over with the new goal" {
  set_time_limit(120s)
  one = open_page("/?try=1", saved: [json.encode(the_line())])
  other = open_tab("/?try=1")
  shoot_up(one, [10])
  other.type("Power", "30")
  other.click("Shoot")
  one.click(button)
  wait(4s)
  expect other.texts(css(".goal .who")) == ["Ada", "Spare Cleo"]
  expect other.is_visible("4 shots left") and not other.is_visible(button)
  expect_workshop(one, ["Ada"], ["Cleo"], 1)
}
