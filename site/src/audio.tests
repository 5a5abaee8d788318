import test_tabs { role, wait }
import ./page_helpers { Earplugs, crank, effects_heard, heard, open_game }
import ./rules/game { Game, Rivals }
import ./rules/scene { scene_of }
import ./rules/helpers { usual_rivals }

with test_tabs, Speaker = Earplugs {}

fn pitches_heard() -> List<Int> {
  heard().filter_map(cue => if cue is :pluck(pitch, _) { pitch } else { none })
}

test "the tune is heard in order, whoever cranks, up to the armed note and then the pop" {
  tab = open_game()
  tab.click("Arm note 12")
  crank(tab, 11)
  tab.click("Gasp")
  wait(5s)
  tune = scene_of(Game(3, usual_rivals)).tune
  expect pitches_heard() == tune.pins[..12].map(pin => tune.pitch(pin.step))
  expect effects_heard() == [Cue.latch, :gasp, :pop, :coins]
  expect heard()[14] == :pop

  // It opens on F, over the B flat that's an octave below its keynote.
  expect heard()[1] == :pluck(77, 58)
}

test "Mute silences the game, even after a reload" {
  tab = open_game()
  tab.click("Mute")
  tab.reload()
  tab.click("Arm note 12")
  crank(tab, 2)
  expect heard().is_empty()
  tab.click("Mute")
  crank(tab, 1)
  expect pitches_heard().size == 1
}

test "if Mute can't be saved, you're told, and it still silences the game" {
  tab = open_game()
  tab.set_storage_full(true)
  tab.click("Mute")
  expect tab.is_visible(role(:alert))
  tab.click("Arm note 12")
  expect heard().is_empty()
}
