// Playing by the keyboard.
import widgets/shortcuts { Command }
import ./game
import ./rules/geometry { Point, point }

pub type Deed = tend | lift | pinch | pause

pub const commands: List<Command<Deed>> = [
  Command { id: :tend, label: "Tend the lantern beside you", keys: "e" },
  Command { id: :lift, label: "Pick up or put down a screen", keys: "f" },
  Command { id: :pinch, label: "Pinch out your taper", keys: "x" },
  Command { id: :pause, label: "Pause, or carry on", keys: "p" },
]

var listener = shortcuts.Listener()
var held = Set<Text>()

table heading_of(key: Str) -> Point? {
  "arrowleft" or "a"  => point(-1.0, 0.0)
  "arrowright" or "d" => point(1.0, 0.0)
  "arrowup" or "w"    => point(0.0, -1.0)
  "arrowdown" or "s"  => point(0.0, 1.0)
  else                => none
}

pub fn press(event: KeyEvent) {
  if not game.is_playing { return }

  key = event.key.lower_ascii()
  if heading_of(key) is not none and not (event.ctrl or event.meta or event.alt) {
    event.prevent_default()
    @held.add(key)
    if not event.repeat { steer() }
  } else if not event.repeat and @listener.press(event, commands) is some(deed) {
    match deed {
      :tend => game.tend_nearest()
      :lift => game.lift_or_drop()
      :pinch => game.pinch_taper()
      :pause => game.pause()
    }
  }
}

pub fn release(event: KeyEvent) {
  was_held = @held.swap_remove(event.key.lower_ascii())

  // Letting go of a key mustn't call off an errand that was given while it was down.
  if was_held and game.night.lamplighter.errand is :steer(_) { steer() }
}

fn steer() {
  var heading = point(0.0, 0.0)
  for key in @held { heading += heading_of(key) else continue }
  game.steer(heading.normalize())
}

// A key that's let go during a pause is never reported.
task forget_keys {
  restart on game.is_playing

  @held = Set<Text>()
}
