import ./aim { Aim }
import ./building { drafted, one_shot, put, the_line, two_shots, won }
import ./challenge { challenge_of }

test "stars are saved as they always have been" {
  saved = `{"best":{"level 1":3,"street 1":1,"street 42":2}}`
  var progress = Progress()
  progress.record(:level(1), 3)
  progress.record(:street(1), 1)
  progress.record(:street(42), 2)
  expect json.encode(progress) == saved
  expect json.decode<Progress>(saved) == progress
}

test "a shared puzzle's stars are saved as they always have been" {
  var progress = Progress()
  progress.record_shared(challenge_of(won(the_line(), two_shots)), 2)
  key = `shared {"places":[null,{"x":0,"y":100},{"x":0,"y":-100},{"x":150,"y":0},`
    + `null,null,null,null,null],"order":["ada","ben"],`
    + `"is_spared":[false,false,false,true,false,false,false,false,false],"par":2}`
  expect json.encode(progress) == `{"best":{` + json.quote(key) + `:2}}`
}

test "a shared puzzle's stars belong to its places, goal and par, however it was built" {
  var progress = Progress()
  progress.record_shared(challenge_of(won(the_line(), one_shot)), 2)
  progress.record_shared(challenge_of(won(the_line(), one_shot)), 1)
  var twin = drafted([
    put(:cleo, 150, 0), :spare(:cleo), put(:ben, 0, -100), put(:ada, 0, 100), :add_to_order(:ada),
    :add_to_order(:ben),
  ])

  twin.set_title("Another name")
  expect progress.shared_stars(challenge_of(won(twin, [Aim(0.0, 31)]))) == 2
  expect progress.shared_stars(challenge_of(won(twin, two_shots))) == 0
  twin.apply(each(put(:cleo, 151, 0), :stop_sparing(:cleo), :drop_from_order(1)))
  expect won(twin, one_shot).par() == 1
  expect progress.shared_stars(challenge_of(won(twin, one_shot))) == 0
  expect progress.first_unsolved() == :level(1)
}

// What might be saved for a puzzle.
type Entry =
  | stars(StarCount)
  | stars_with_a_point(StarCount)
  | too_many(u32)
  | negative(u32)
  | fraction(StarCount)
  | huge
  | quoted(StarCount, zeros: u8)
  | text(Text)
  | bool(Bool)
  | null
  | list(StarCount, depth: u8)
  | object(StarCount)

fn Entry.written(self) -> Text {
  match self {
    :stars(count) => "{count}"
    :stars_with_a_point(count) => "{count}.0"
    :too_many(excess) => "{4 + Int(excess)}"
    :negative(size) => "{-1 - Int(size)}"
    :fraction(whole) => "{whole}.5"
    :huge => "1e999"
    :quoted(count, zeros) =>
      json.quote(if zeros == 0 { "{count}" } else { "{count}." + "0".repeat(zeros) })
    :text(words) => json.quote(words)
    :bool(truth) => "{truth}"
    :null => "null"
    :list(count, depth) => "[".repeat(Int(depth) + 1) + "{count}" + "]".repeat(Int(depth) + 1)
    :object(count) => json.fill(`{"level 1": ?}`, count)
  }
}

fn Entry.worth(self) -> Int {
  match self {
    :stars(count) | :stars_with_a_point(count) => count
    else => 0
  }
}

// A puzzle may be listed twice, as when another's key has been damaged into its own.
test "each puzzle has the stars that were saved for it, whatever else is, and keeps them" (
  entries: List<(Choice, Entry)>,
  won: Choice,
) {
  members = entries.map(((choice, entry)) => "{json.quote(choice.key())}:{entry.written()}")
  var progress = from_saved(`{"best":{` + members.join(",") + `}}`) else panic("it's unreadable")
  for (choice, _) in entries {
    earned = entries.filter(it => it.0 == choice).map(it => it.1.worth()).max()
    expect progress.stars(choice) == earned
  }

  progress.record(won, 3)
  expect from_saved(json.encode(progress)) == progress
  expect json.decode<Progress>(json.encode(progress)) == progress
}

test "text that has no list of entries can't be read" {
  expect from_saved(each("", "3", "[]", `{}`, `{"best":null}`, `{"best":[]}`, `{"best":{`)) is none
}

test "winning every puzzle in turn leads through the levels and then the streets" {
  var progress = Progress()
  for number in 1..=12 {
    expect progress.first_unsolved() == :level(number)
    progress.record(:level(number), 1)
  }

  for number in 1..=500 {
    expect progress.first_unsolved() == :street(number)
    progress.record(:street(number), 1)
  }

  expect progress.first_unsolved() == :street(1)
}
