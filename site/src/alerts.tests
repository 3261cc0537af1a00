import test_tabs { open_tab }
import ./timekeeper { call_penalty, play, set_clock }

data Silence {}

Silence is Beeper {
  fn warm_up(self) -> Beeper.warm_up { :ok }
  fn sound(self, _cue: Cue) {}
}

test "a release gets three pips and a tone, unless the sound is off"
    with test_tabs, Beeper = Silence {} {
  tab = open_tab("/")
  tab.click("Beep")
  call_penalty(tab, "Home", 4)
  call_penalty(tab, "Home", 7, "major")
  set_clock(tab, "18:10")
  play(tab, 20s)
  heard = Beeper.sound.calls.map(call => call.args.cue)
  expect heard == [:get_ready, :get_ready, :get_ready, :open_the_door]
  tab.click("Beep")
  set_clock(tab, "15:10")
  play(tab, 20s)
  expect Beeper.sound.calls.size == 4
}
