// Gives the keys that undo and redo to the notice's own history. The browser has one history of
// typing for all fields, and knows of no other step, so it can change a field out of sight.
import browser
import widgets/shortcuts { Command }
import ./desk
import ./phrases { say }

type Shortcut = undo | redo

var listener = shortcuts.Listener()

live commands = [
  Command { id: Shortcut.undo, label: say(:undo), keys: "mod+z" },
  Command { id: Shortcut.redo, label: say(:redo), keys: "mod+shift+z" },
  Command { id: Shortcut.redo, label: say(:redo), keys: "mod+y" },
]

pub fn press(event: KeyEvent) {
  // An Arabic keyboard has ~ for Shift+Z.
  key: Text = if event.code == "KeyZ" and event.key == "~" { "Z" } else { event.key }

  // In a field, the listener would leave these keys to the browser.
  run(@listener.press(KeyEvent { ..event, key, in_text_field: false }, @commands) else return)
}

// The browser's history can still be reached from its menus, and by a key in a dialog. A dialog's
// typing is no step of the notice's, so the field that has the focus there is left to the browser.
pub fn before_input(input: TextEvent) {
  shortcut: Shortcut = match input.input_type {
    "historyUndo" => :undo
    "historyRedo" => :redo
    else => return
  }

  if document.query_selector("dialog[open]") is none {
    input.prevent_default()
    run(shortcut)
  } else if browser.event_of(input.handle)?.target?.as<Element>()?.matches(":focus") != true {
    input.prevent_default()
  }
}

fn run(shortcut: Shortcut) {
  match shortcut {
    :undo => desk.step_back()
    :redo => desk.step_forward()
  }
}
