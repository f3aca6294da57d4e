import ./building { built, put, the_line }
import ./puzzle { gus_at_the_mouth }

test "a new layout has Gus alone, where he always starts" {
  expect Layout().pucks() == [gus_at_the_mouth] and Layout().goal() == Goal { order: [] }
}

test "a place may be 270 from the middle and 56 from Gus, and no more or less" {
  var layout = Layout()
  for (x, y) in [(0, -270), (162, 216), (0, 244)] { layout.apply(put(:ada, i16(x), i16(y))) }
  expect layout.apply(put(:ada, 0, -271)) fails Refusal.too_far
  expect layout.apply(put(:ada, 163, 216)) fails Refusal.too_far
  expect layout.apply(put(:ada, -32768, -32768)) fails Refusal.too_far
  expect layout.apply(put(:ada, 0, 245)) fails Refusal.too_close(:gus)
  expect layout.pucks() == [gus_at_the_mouth, stand(:ada, 0.0, 244.0)]
}

test "neighbors stand 56 apart, but someone's old place isn't in their own way" {
  var layout = built([put(:ada, 0, 100), put(:ben, 56, 100), put(:ben, 57, 100)])
  expect layout.apply(put(:ben, 55, 100)) fails Refusal.too_close(:ada)
  expect layout.place_of(:ben) == Place { x: 57, y: 100 }
}

test "Gus can't be moved or removed" {
  var layout = Layout()
  expect layout.apply(each(put(:gus, 0, 0), :remove(:gus))) fails Refusal.gus_stays
}

expect read_place(" 12", "-7 ") == Place { x: 12, y: -7 }
expect read_place(each("0.5", "", "1e2", "ten"), "0") fails Refusal.not_whole
expect read_place("0", "65536") fails Refusal.too_far

test "Grandma and those who aren't there can't be listed, and nobody is in both lists" {
  var layout = the_line().layout
  layout.apply(put(:grandma, -150, 0))
  expect layout.apply(
    each(Edit.add_to_order(:grandma), :spare(:grandma))
  ) fails Refusal.grandma_listed
  expect layout.apply(each(Edit.add_to_order(:dev), :spare(:dev))) fails Refusal.absent(:dev)
  expect layout.apply(:spare(:ada)) fails Refusal.in_order(:ada)
  expect layout.apply(:add_to_order(:cleo)) fails Refusal.spared(:cleo)
  expect layout.goal() == Goal { order: [:ada, :ben], spared: [:cleo] }
}

test "the order may repeat people, and a ninth entry is refused" {
  var layout = the_line().layout
  for _ in 0..5 { layout.apply(:add_to_order(:ada)) }
  expect layout.apply(each(Edit.add_to_order(:ben), :spare(:gus))) fails Refusal.goal_full
  layout.apply(:stop_sparing(:cleo))
  layout.apply(:add_to_order(:gus))
  expect layout.goal() == Goal { order: [:ada, :ben, :ada, :ada, :ada, :ada, :ada, :gus] }
}

test "an entry can be moved along the order, or dropped" {
  var layout = the_line().layout
  layout.apply(:add_to_order(:gus))
  layout.apply(:reorder(from: 0, to: 2))
  expect layout.order == [:ben, :gus, :ada]
  layout.apply(:drop_from_order(1))
  expect layout.order == [:ben, :ada]
}

test "a new order takes its people off the spared, and keeps the rules for entries" {
  layout = the_line().layout
  (adas, cleos) = (List.filled(8, Person.ada), List.filled(8, Person.cleo))
  expect layout.with_order(adas[..7]).goal() == Goal { order: adas[..7], spared: [:cleo] }
  expect layout.with_order(cleos).goal() == Goal { order: cleos }
  expect layout.with_order(adas) fails Refusal.goal_full
  expect layout.with_order([:cleo, :dev]) fails Refusal.absent(:dev)
}

test "removing someone takes them out of the goal" {
  var layout = the_line().layout
  for change in [Edit.add_to_order(:ada), :remove(:ada), :remove(:cleo)] { layout.apply(change) }
  expect layout == built([put(:ben, 0, -100), :add_to_order(:ben)])
}

test "it makes no difference who was added or spared first" {
  one = built([put(:ada, 0, 0), put(:ben, 99, 0), :spare(:ada), :spare(:ben)])
  other = built([put(:ben, 99, 0), put(:ada, 0, 0), :spare(:ben), :spare(:ada)])
  expect one == other and one.pucks() == other.pucks() and one.goal() == other.goal()
}
