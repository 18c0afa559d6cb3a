// What the buttons under the board do, and the keys that do the same.
import widgets/shortcuts
import ./hands
import ./shop
import ./tools

pub table Command | label: Str                   | keys: Str {
  halve           | "Halve the largest portion"  | "h"
  next            | "Choose the next handle"     | "."
  previous        | "Choose the previous handle" | ","
  flip            | "Flip"                       | "f"
  remove          | "Remove"                     | "x"
  even_out        | "Even out"                   | "e"
  undo            | "Undo"                       | "mod+z"
  redo            | "Redo"                       | "mod+shift+z"
  fresh_slab      | "Fresh slab"                 | "n"
}

pub fn is_available(command: Command) -> Bool {
  match command {
    :halve => not shop.current.has_every_portion()
    :even_out => shop.current.has_every_portion() and not shop.current.is_filled()
    :undo => shop.can_undo
    :redo => shop.can_redo
    :next | :previous | :flip | :remove | :fresh_slab => not shop.shown.cuts.is_empty()
  }
}

// A key may be pressed in the middle of a drag, which has to end first.
pub fn run(command: Command) {
  if hands.drag is not none or not is_available(command) { return }
  match command {
    :halve => tools.halve()
    :next => choose(1)
    :previous => choose(-1)
    :flip => tools.flip()
    :remove => tools.remove()
    :even_out => tools.even_out()
    :undo => shop.step_back()
    :redo => shop.step_forward()
    :fresh_slab => shop.start_over()
  }
}

// The board takes the focus, so that the arrow keys go to it.
fn choose(step: Int) {
  Window.focus("mochi")
  hands.choose_next(step)
}

pub const keyed =
  Command.all.map(it => shortcuts.Command { id: it, label: it.label, keys: it.keys })
