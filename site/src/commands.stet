// What the buttons under the board do, and the keys that do the same.
import widgets/shortcuts
import ./shop

pub table Command | label: Str   | keys: Str     | tip: Str {
  flip            | "Flip"       | "f"           | "Turn the chosen cut crosswise, so that other portions are neighbors"
  remove          | "Remove"     | "x"           | "Press the chosen cut closed"
  even_out        | "Even out"   | "e"           | "Have the apprentice get the weights right"
  undo            | "Undo"       | "mod+z"       | "Undo"
  redo            | "Redo"       | "mod+shift+z" | "Redo"
  fresh_slab      | "Fresh slab" | "n"           | "Start again with an uncut slab"
}

pub fn is_available(command: Command) -> Bool {
  match command {
    :flip | :remove => shop.chosen is some(:cut(_))
    :even_out => shop.current.has_every_portion() and not shop.current.is_filled()
    :undo => shop.can_undo
    :redo => shop.can_redo
    :fresh_slab => not shop.shown.cuts.is_empty()
  }
}

// A key may be pressed in the middle of a drag, which has to end first.
pub fn run(command: Command) {
  if shop.drag is not none or not is_available(command) { return }
  match command {
    :flip => shop.flip()
    :remove => shop.remove()
    :even_out => shop.even_out()
    :undo => shop.step_back()
    :redo => shop.step_forward()
    :fresh_slab => shop.start_over()
  }
}

pub const keyed =
  Command.all.map(it => shortcuts.Command { id: it, label: it.label, keys: it.keys })
