import test_tabs { css }

import ../making { add_to_order, build_the_line, open_workshop, order, refusal, spared, type_place }

with test_tabs

test "an entry that breaks a rule is refused with the reason, and the goal stands" {
  set_time_limit(120s)
  tab = open_workshop()
  build_the_line(tab)
  type_place(tab, :grandma, "-150", "0")
  for (button, reason) in [
    ("Add Grandma to the order", "Grandma never turns green, so she can’t be listed."),
    ("Spare Grandma", "Grandma never turns green, so she can’t be listed."),
    ("Spare Ada", "Ada is in the order, and so can’t be spared."),
    ("Add Cleo to the order", "Cleo is to be spared, and so can’t be in the order."),
  ] {
    tab.click(button)
    expect refusal(tab) == reason and order(tab) == ["1. Ada", "2. Ben"] and spared(tab) == ["Cleo"]
  }

  add_to_order(tab, [:gus, :ada, :ada, :ben, :gus])
  expect refusal(tab) == "" and order(tab).size == 7
  add_to_order(tab, [:ada])
  expect refusal(tab) == "The order and those to be spared have 8 entries at most."
  expect order(tab).size == 7
}

test "only the latest reason shows, in the panel that it's about, until someone is chosen" {
  set_time_limit(120s)
  tab = open_workshop()
  build_the_line(tab)
  type_place(tab, :ada, "0", "271")
  expect tab.texts(css("[aria-label='Who stands where'] [role=alert]"))
    == ["That’s too far out. Neighbors stand at most 270 from the middle."]
  tab.click("Spare Ada")
  expect refusal(tab) == "Ada is in the order, and so can’t be spared."
  expect tab.texts(css("[aria-label='The goal'] [role=alert]")) == [refusal(tab)]
  tab.click(css("#choose-ben"))
  expect refusal(tab) == ""
}

test "the order can be rearranged and shortened, and is marked on the street" {
  set_time_limit(120s)
  tab = open_workshop()
  build_the_line(tab)
  add_to_order(tab, [:ada])
  tab.press_in(css(".order li:first-child > button"), "space")
  tab.press("right")
  tab.press("space")
  expect order(tab) == ["1. Ben", "2. Ada", "3. Ada"]
  expect tab.texts(css(".mark-ada text")) == ["2"] and tab.count(css(".mark-cleo .forbidden")) == 1
  tab.click("Drop 2. Ada")
  tab.click("Spare Cleo")
  tab.reload()
  expect order(tab) == ["1. Ben", "2. Ada"] and spared(tab).is_empty()
}

test "the words are plain text, and any that are too long are refused" {
  set_time_limit(120s)
  tab = open_workshop()
  expect tab.texts(css("h2")) == ["My street"]
  title = `<b>Tea & "cake"</b> 100% #1 ` + "🌿".repeat(12)
  tab.type("Title", title)
  tab.paste("Story", "z r ".repeat(50))
  expect refusal(tab) == ""
  tab.press_in("Title", "x")
  expect refusal(tab) == "A title has 40 characters at most." and tab.value("Title") == title
  tab.press_in("Story", "x")
  expect refusal(tab) == "A story has 200 characters at most."
  tab.reload()
  expect tab.texts(css("h2")) == [title] and tab.value("Story") == "z r ".repeat(50)
}
