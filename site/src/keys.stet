// Playing by the keyboard.
import widgets/shortcuts { Command }
import ./play
import ./rules/geometry { Point, point }

pub type Deed = tend | lift | pinch | pause

pub const commands: List<Command<Deed>> = [
  Command { id: :tend, label: "Tend the lantern beside you", keys: "e" },
  Command { id: :lift, label: "Pick up or put down a screen", keys: "f" },
  Command { id: :pinch, label: "Pinch out your taper", keys: "x" },
  Command { id: :pause, label: "Pause, or carry on", keys: "p" },
]

var listener = shortcuts.Listener()

// The walking keys that are down. They go by their codes, since a key's letter can change while
// it's held, as it does with a Mac's Option.
var held = Map<Text, Point>()

table heading_of(key: Str) -> Point? {
  "arrowleft" or "a"  => point(-1.0, 0.0)
  "arrowright" or "d" => point(1.0, 0.0)
  "arrowup" or "w"    => point(0.0, -1.0)
  "arrowdown" or "s"  => point(0.0, 1.0)
  else                => none
}

pub fn deed_of(event: KeyEvent) -> Deed? {
  if event.repeat { none } else { @listener.press(event, commands) }
}

pub fn press(event: KeyEvent) {
  if not play.is_playing { return }

  is_plain = not (event.ctrl or event.meta or event.alt)
  if is_plain and heading_of(event.key.lower_ascii()) is some(heading) {
    event.prevent_default()
    @held[event.code] = heading
    steer()
    if not event.repeat { play.call_off_errand() }
  } else if deed_of(event) is some(deed) {
    match deed {
      :tend => play.tend_nearest()
      :lift => play.lift_or_drop()
      :pinch => play.pinch_taper()
      :pause => play.pause()
    }
  }
}

pub fn release(event: KeyEvent) {
  if @held.swap_remove(event.code) is not none { steer() }
}

fn steer() {
  var pull = point(0.0, 0.0)
  for _, heading in @held { pull += heading }
  play.steer(pull.normalize_or_zero())
}

// A key that's let go during a pause is never reported.
task forget_keys {
  restart on play.is_playing

  @held = Map<Text, Point>()
  steer()
}
