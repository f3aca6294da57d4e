// Playing a link, as the friend who was sent it.
import codec
import test_tabs { css, open_blank_tab, open_tab, wait }

import ./playing { aim_of, best, place_of, shoot, verdict }
import ./rules/building { forged, line_as_sent }

with test_tabs

fn line_link() -> Text { "/?shared={codec.base64_url(line_as_sent)}" }

test "a link opens its puzzle, the light bulb wins it, and the stars are its own" {
  set_time_limit(120s)
  tab = open_tab(line_link())
  expect tab.texts(css(".caption, h2")) == ["Shared puzzle · Par 2", "My street"]
  expect tab.texts(css(".goal .who")) == ["Ada", "Ben", "Spare Cleo"]
  expect ["ada", "ben", "cleo"].map(name => place_of(tab, name))
    == ["translate(0 100)", "translate(0 -100)", "translate(150 0)"]
  expect tab.is_visible("4 shots left") and best(tab) is none
  tab.set_frame_rate(10)
  for power in ["10%", "15%"] {
    tab.click("Show me how")
    expect aim_of(tab) == ["0.0°", power]
    tab.click("Shoot")
    wait(4s)
  }

  expect verdict(tab) == ["Green with envy!", "Solved in 2 shots. Par is 2."]
  expect tab.attribute(css(".verdict .stars"), "aria-label") == "3 of 3 stars"
  tab.reload()
  expect best(tab) == "3 of 3 stars" and tab.address() == line_link()
  tab.click("Puzzles")
  expect tab.texts(css(".total")) == ["0 of 36 stars"]
  expect tab.count(css(".none-yet")) == 1 and tab.count(css(".mine li")) == 0
}

test "a shared puzzle leads on to the first unsolved one, and leaves the other stars alone" {
  set_time_limit(120s)
  tab = open_blank_tab()
  tab.store(:local, "green-with-envy", `{"best":{"level 1":2,"level 3":3}}`)
  tab.visit(line_link())
  shoot(tab, 0.0, 30)
  expect verdict(tab) == ["Green with envy!", "Solved in 1 shot. Par is 2."]
  tab.click("Next puzzle")
  expect tab.address() == "/?puzzle=2" and best(tab) is none
  tab.back()
  expect tab.texts(css("h2")) == ["My street"] and best(tab) == "3 of 3 stars"
  tab.click("Puzzles")
  expect tab.texts(css(".total")) == ["5 of 36 stars"]
}

test "a damaged link says so, saves nothing, and offers the first unsolved puzzle" {
  set_time_limit(120s)
  (whole, stars) = (line_link(), `{"best":{"level 1":2}}`)
  tab = open_blank_tab()
  tab.store(:local, "green-with-envy", stars)
  for address in [
    "{whole[..whole.size - 1]}",
    "{whole[..whole.size - 10]}",
    "/?shared=",
    "/?shared",
    "/?shared=%E0%",
    "/?shared=" + forged(`,{"half_degrees":0,"power":15}`, ""),
    "/?shared=" + forged(`"y":-100`, `"y":50`),
  ] {
    tab.visit(address)
    expect tab.texts(css("h2")) == ["This link is damaged"] and tab.count(css(".board")) == 0
    tab.press("space")
    wait(4s)
    expect tab.stored_keys(:local) == ["green-with-envy"]
    expect tab.stored(:local, "green-with-envy") == stars
  }

  tab.click("Play the first unsolved puzzle")
  expect tab.address() == "/?puzzle=2" and tab.texts(css("h2")) == ["Word Gets Around"]
}
