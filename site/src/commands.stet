// The keyboard shortcuts.
import widgets/shortcuts { Command }
import ./game
import ./sound

pub type Shortcut = let_go | carry_back | pause | mute

pub const all: List<Command<Shortcut>> = [
  Command { id: :let_go, label: "Let go", keys: "g" },
  Command { id: :carry_back, label: "Carry it back", keys: "b" },
  Command { id: :pause, label: "Pause or play", keys: "p" },
  Command { id: :mute, label: "Mute", keys: "m" },
]

var listener = shortcuts.Listener()

pub fn press(key: KeyEvent) {
  if key.repeat { return }
  shortcut = @listener.press(key, all) else return
  match shortcut {
    :let_go => game.let_go()
    :carry_back => game.carry_back()
    :pause => game.pause_or_play()
    :mute => sound.mute_or_unmute()
  }
}
