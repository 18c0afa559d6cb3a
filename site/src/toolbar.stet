// The buttons under the board.
import icons { Icon }
import ./commands { Command }

fn tip(command: Command) -> Text {
  match command {
    :flip => "Turn the chosen cut crosswise, so that other portions are neighbors"
    :remove => "Press the chosen cut closed"
    :even_out => "Have the apprentice get the weights right"
    :fresh_slab => "Start again with an uncut slab"
    else => command.label
  }
}

pub view Toolbar() {
  <div class="tools">
    <div>
      <Tool command={:flip}><Icon name={icons.shuffle}/></Tool>
      <Tool command={:remove}><Icon name={icons.eraser}/></Tool>
      <Tool command={:even_out}><Icon name={icons.scale}/></Tool>
    </div>
    <div>
      <Tool command={:undo} is_compact><Icon name={icons.undo_2}/></Tool>
      <Tool command={:redo} is_compact><Icon name={icons.redo_2}/></Tool>
      <Tool command={:fresh_slab}><Icon name={icons.rotate_ccw}/></Tool>
    </div>
  </div>
}

view Tool(command: Command, is_compact: Bool = false, children: view()) {
  <button
    class.icon={is_compact}
    data-tip={tip(command)}
    disabled={not commands.is_available(command)}
    on.click={commands.run(command)}
  >
    children()
    <span class.sr-only={is_compact}>{command.label}</span>
  </button>
}
