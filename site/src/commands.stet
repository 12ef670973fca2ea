// The keyboard shortcuts.
import widgets/shortcuts { Command }
import ./session

pub type Action = pause | approve_first | decline_first | approve_all | send | call_back | help

pub const commands: List<Command<Action>> = [
  Command { id: :pause, label: "Pause or resume", keys: "p" },
  Command { id: :approve_first, label: "Approve the first proposal", keys: "a" },
  Command { id: :decline_first, label: "Decline the first proposal", keys: "n" },
  Command { id: :approve_all, label: "Approve all", keys: "shift+a" },
  Command { id: :send, label: "Send assistants to the most stuck", keys: "s" },
  Command { id: :call_back, label: "Call everyone back", keys: "c" },
  Command { id: :help, label: "How it works", keys: "?" },
]

var listener = shortcuts.Listener()

// A key that's held down counts once, or it would approve proposals that nobody had read.
pub fn press(key: KeyEvent) {
  if key.repeat or session.is_held { return }
  action = @listener.press(key, commands) else return
  if action == :help or session.phase == :running { run(action) }
}

fn run(action: Action) {
  first = copy session.rehearsal.proposals.first()?.repair
  match action {
    :pause => session.toggle_pause()
    :approve_first => if first is some(repair) { session.repair(repair) }
    :decline_first => if first is some(repair) { session.decline(repair) }
    :approve_all => session.approve_all()
    :send => session.send_assistants()
    :call_back => session.call_back()
    :help => session.show_help(true)
  }
}
