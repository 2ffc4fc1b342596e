// The keyboard's shortcuts.
import widgets/shortcuts { Command }
import ./editing
import ./playback
import ./session

pub type Shortcut = play | remove | undo | redo | cancel

// This is a function because the claim in app.stet can't be proved past a constant of checked keys.
pub fn commands() -> List<Command<Shortcut>> {
  [
    Command { id: :play, label: "Play or pause", keys: "p" },
    Command { id: :remove, label: "Remove the focused or chosen waypoint", keys: "delete" },
    Command { id: :undo, label: "Undo", keys: "mod+z" },
    Command { id: :redo, label: "Redo", keys: "mod+shift+z" },
    Command { id: :cancel, label: "Cancel a drag", keys: "escape" },
  ]
}

pub fn run(shortcut: Shortcut) {
  match shortcut {
    :play => playback.toggle()
    :remove => editing.remove_waypoint()
    :undo => session.step_back()
    :redo => session.step_forward()
    :cancel => session.drop_draft()
  }
}
