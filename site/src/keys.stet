// The keyboard's commands. The same list runs them and fills the help sheet.
import widgets/shortcuts { Command }
import ./aim { nearest_aim }
import ./session
import ./sound

pub type Order =
  | adjust(angle: Int, strength: Int, spread: Int)
  | launch
  | hint
  | call_back
  | end_choosing_or_refusal
  | take_back
  | start_over
  | fast_forward
  | mute
  | help

pub const commands: List<Command<Order>> = [
  Command { id: :adjust(1, 0, 0), label: "Aim higher", keys: "up" },
  Command { id: :adjust(-1, 0, 0), label: "Aim lower", keys: "down" },
  Command { id: :adjust(0, 1, 0), label: "Stronger", keys: "right" },
  Command { id: :adjust(0, -1, 0), label: "Weaker", keys: "left" },
  Command { id: :adjust(0, 0, 5), label: "More spread", keys: "w" },
  Command { id: :adjust(0, 0, -5), label: "Less spread", keys: "s" },
  Command { id: :launch, label: "Launch", keys: "space" },
  Command { id: :hint, label: "Hint", keys: "h" },
  Command { id: :call_back, label: "Call back", keys: "c" },
  Command { id: :end_choosing_or_refusal, label: "Stop choosing", keys: "escape" },
  Command { id: :take_back, label: "Take back", keys: "z" },
  Command { id: :start_over, label: "Start over", keys: "r" },
  Command { id: :fast_forward, label: "Fast forward", keys: "f" },
  Command { id: :mute, label: "Mute", keys: "m" },
  Command { id: :help, label: "Help", keys: "?" },
]

var listener = shortcuts.Listener()

pub fn press(event: KeyEvent) {
  order = @listener.press(event, commands) else return

  // A key that's held down goes on turning the launcher, but does anything else just once.
  if event.repeat and order is not :adjust(_, _, _) { return }
  match order {
    :adjust(angle, strength, spread) => {
      aim = session.aim
      session.set_aim(nearest_aim(aim.angle + angle, aim.strength + strength, aim.spread + spread))
    }
    :launch => session.launch()
    :hint => session.ask_for_hint()
    :call_back => session.toggle_choosing()
    :end_choosing_or_refusal => session.end_choosing_or_refusal()
    :take_back => session.take_back()
    :start_over => session.start_over()
    :fast_forward => session.toggle_speed()
    :mute => sound.toggle()
    :help => session.show_help(true)
  }
}
