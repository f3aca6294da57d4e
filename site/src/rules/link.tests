import random

import ./aim { Aim }
import ./attempt { Attempt }
import ./building { forged, line_as_sent, put, the_line, two_shots, won }
import ./people { Person }
import ./puzzle { free_play, stand }

// If this fails, links that people have sent no longer open, so mend the code.
test "a link is written and read as it always has been" {
  line = won(the_line(), two_shots)
  expect code_for(line) == codec.base64_url(line_as_sent)
  expect open(codec.base64_url(line_as_sent)) == line
  expect line.puzzle().pucks == [
    stand(:gus, 0.0, 300.0), stand(:ada, 0.0, 100.0), stand(:ben, 0.0, -100.0),
    stand(:cleo, 150.0, 0.0),
  ]
}

expect code_for(the_line()) is none

test "a link keeps any words" (title: Text, story: Text) {
  var draft = won(the_line(), two_shots)
  draft.set_title(title.first_bytes(40))
  draft.set_story(story.first_bytes(200))
  expect open(code_for(draft) else "") == draft
}

test "a link that's cut short anywhere is damaged" {
  code = forged(`"title":""`, each(`"title":""`, `"title":"}"`, `"title":"}}"`))
  expect open(code) is not none
  for size in 0..code.size { expect open(code[..size]) is none }
}

test "a link that breaks a building rule is damaged" {
  (part, replacement) = each(
    (`"y":-100`, `"y":50`),
    (`"x":150`, `"x":271`),
    (`"x":150`, `"x":150.5`),
    (`"x":150`, `"x":65686`),
    (`"x":150,"y":0`, `"x":40,"y":265`),
    (`"places":[`, `"places":[["gus",{"x":-200,"y":0}],`),
    (`"places":[`, `"places":[["cleo",{"x":-200,"y":0}],`),
    (`"places":[`, `"places":[["zed",{"x":-200,"y":0}],`),
    (`"spared":["cleo"]`, `"spared":["cleo","cleo"]`),
    (`"spared":["cleo"]`, `"spared":["ada"]`),
    (`"spared":["cleo"]`, `"spared":["dev"]`),
    (`"cleo"`, `"grandma"`),
    (`"order":["ada","ben"]`, `"order":[]`),
    (`"title":""`, `"title":"` + "a".repeat(41) + `"`),
    (`"story":""`, `"story":"` + "a".repeat(201) + `"`),
  )

  expect open(forged(part, replacement)) is none
}

test "a link may have eight entries, and not nine" {
  crowd = line_as_sent.replace(
    `"places":[`,
    `"places":[["dev",{"x":-200,"y":0}],["elsa",{"x":-200,"y":60}],["hank",{"x":-200,"y":-60}],`
      + `["iris",{"x":220,"y":0}],["grandma",{"x":200,"y":99}],`,
  )

  eight = crowd.replace(`"spared":[`, `"spared":["gus","dev","elsa","hank","iris",`)
  expect open(codec.base64_url(eight))?.layout.spared.size == 6
  nine = eight.replace(`"order":[`, `"order":["ada",`)
  expect json.try_decode<Draft>(nine) is none
}

test "a link is damaged unless it has one to four shots, of which the last wins" {
  (first, last) = (`{"half_degrees":0,"power":10},`, `{"half_degrees":0,"power":15}`)
  (out, back) = (`{"half_degrees":0,"power":5},`, `{"half_degrees":360,"power":5},`)
  expect open(forged(first, out + back + first))?.par() == 4
  shots = each(
    "",
    `{"half_degrees":0,"power":10}`,
    `{"half_degrees":0,"power":30},` + last,
    out + back + out + back + `{"half_degrees":0,"power":30}`,
    `{"half_degrees":720,"power":30}`,
    `{"half_degrees":0,"power":101}`,
  )

  expect open(forged(first + last, shots)) is none
}

// The goal is read off what some random shots do, so that most of these puzzles are won.
test "any win in a trial gives a link to the same puzzle, which those shots win at par" (
  seed: u32,
) {
  var dice = random.new(seed), draft = Draft()
  var people = Person.all.filter(person => person != :gus)
  dice.shuffle(edit people)
  for person in people {
    (x, y) = (i16(dice.between(-270, 270)), i16(dice.between(-270, 270)))
    draft.apply(put(person, x, y)) catch _ { continue }
  }

  var scout = Attempt(free_play(draft.layout.pucks()))
  for _ in 0..dice.between(1, 4) {
    scout.shoot(Aim(F64(dice.between(-359, 360)) / 2.0, dice.between(5, 100)))
  }

  turnings = scout.history.changes.filter(change => change.mood == :green)
  if not (1 <= turnings.size <= 8) { return }
  for turning in turnings { draft.apply(:add_to_order(turning.who)) }
  trial = played(draft.trial() else panic("it can't be tried"), scout.aims())
  expect trial.outcome() == :solved
  shared = open(code_for(won(draft, trial.aims())) else "") else panic("the link is damaged")
  expect shared.trial() == trial.puzzle and shared.puzzle().solution == trial.aims()
  expect played(shared.puzzle(), trial.aims()).history == trial.history
}

test "a link or a saved win that needed a graze doesn't win, and a thin hit still does" {
  (x, par) = each((54, none), (53, some(1)))
  text = `{"title":"","story":"","layout":{"places":[["ada",{"x":`
    + "{x}"
    + `,"y":100}]],`
    + `"order":["ada"],"spared":[]},"shots":[{"half_degrees":0,"power":31}]}`
  expect json.decode<Draft>(text).par() == par
  expect (open(codec.base64_url(text)) is none) == (par is none)
}
