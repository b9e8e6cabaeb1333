// The keyboard's shortcuts.
import widgets/shortcuts { Command }
import ./hand
import ./studio
import ./tools { Tool }

pub type Action = choose(Tool) | toggle_growth | undo | redo | help

pub var shows_help = false

var listener = shortcuts.Listener()

pub live commands: List<Command<Action>> = Tool.all.map(tool => {
  Command { id: Action.choose(tool), label: tool.label, keys: tool.key }
})
  + [
    Command { id: Action.toggle_growth, label: "Grow or pause", keys: "g" },
    Command { id: Action.undo, label: "Undo", keys: "mod+z" },
    Command { id: Action.redo, label: "Redo", keys: "mod+shift+z" },
    Command { id: Action.help, label: "Help", keys: "?" },
  ]

pub fn press(event: KeyEvent) {
  if event.key == "Escape" { hand.cancel() }
  wanted = @listener.press(event, @commands) else return
  match wanted {
    :choose(tool) => hand.choose(tool)
    :toggle_growth => if not event.repeat { studio.toggle_growth() }
    :undo => hand.swap_sheet(:undo)
    :redo => hand.swap_sheet(:redo)
    :help => show_help(true)
  }
}

pub fn show_help(is_shown: Bool) {
  hand.cancel()
  @shows_help = is_shown
}
