// The keyboard's shortcuts. A move that isn't allowed just now is refused by the rules.
import widgets/shortcuts { Command }
import ./audio
import ./dialogs
import ./play
import ./rules/cards { Stretch }

pub type Action = arm(Stretch) | crank | stop | gasp | call | mute | help

pub const commands: List<Command<Action>> = [
  Command { id: :arm(:early), label: "Arm or switch to your early card", keys: "1" },
  Command { id: :arm(:middle), label: "Arm or switch to your middle card", keys: "2" },
  Command { id: :arm(:late), label: "Arm or switch to your late card", keys: "3" },
  Command { id: :crank, label: "Crank one note", keys: "c" },
  Command { id: :stop, label: "Stop", keys: "s" },
  Command { id: :gasp, label: "Stop with a gasp", keys: "g" },
  Command { id: :call, label: "Call the bluff", keys: "b" },
  Command { id: :mute, label: "Mute", keys: "m" },
  Command { id: :help, label: "How to play", keys: "?" },
]

var listener = shortcuts.Listener()

pub fn press(event: KeyEvent) {
  // A held key would run through the tune faster than anyone could let go, so each note takes a
  // press of its own. That goes for Enter on a button too.
  if event.repeat {
    if event.key == "Enter" { event.prevent_default() }
    return
  }

  chosen = @listener.press(event, commands) else return
  if dialogs.shows_rules and chosen != :mute { return }
  match chosen {
    :arm(card) if play.is_arming => play.arm(card)
    :arm(card) => play.switch_card(card)
    :crank => play.crank()
    :stop => play.stop(:calm)
    :gasp => play.stop(:gasp)
    :call => play.call()
    :mute => audio.toggle()
    :help => dialogs.open_rules()
  }
}
