import test_tabs { open_tab, wait }

import ./playing { shoot, start_shot_as_shown, verdict }

with test_tabs

data Listener {}

Listener is Speaker {
  fn play(self, _frequency: F64, _seconds: F64, _loudness: F64, _delay: F64) {}
}

test "a win and its replay play no note with Sound off, and play notes with it on"
    with Speaker = Listener {} {
  tab = open_tab("/?puzzle=1")
  tab.click("Sound")
  shoot(tab, -15.0, 30)
  expect verdict(tab)[0] == "Green with envy!"
  tab.click("Replay")
  wait(4s)
  expect Speaker.play.calls.is_empty()
  tab.click("Sound")
  tab.click("Try again")
  shoot(tab, -15.0, 30)

  // The strike, a click and a note for each of two turnings, and the fanfare.
  expect Speaker.play.calls.map(call => call.args.frequency)
    == [140.0, 1300.0, 392.0, 1300.0, 440.0, 523.3, 659.3, 784.0, 1046.5]
}

test "turning Sound off silences the rest of a shot, and the shots after a reload"
    with Speaker = Listener {} {
  tab = open_tab("/?puzzle=8")
  start_shot_as_shown(tab)
  tab.click("Sound")
  wait(4s)
  tab.reload()
  shoot(tab, 13.5, 60)
  expect verdict(tab)[0] == "Green with envy!"
  expect Speaker.play.calls.map(call => call.args.frequency) == [140.0]
}
