// The buttons at the top of the sheet, and the keys that do the same things.
import icons { Icon }
import widgets/shortcuts { Command }
import widgets/tooltips
import ./play

type Action = lead_lines | restart

const commands = [
  Command { id: Action.lead_lines, label: "Lead lines", keys: "l" },
  Command { id: Action.restart, label: "Start again", keys: "r" },
]

var listener = shortcuts.Listener()

pub fn press(event: KeyEvent) {
  if not event.repeat and @listener.press(event, commands) is some(chosen) { run(chosen) }
}

// The focus goes back to the aisle, or the next Space would press the button again.
fn run(chosen: Action) {
  Window.focus("stage")
  match chosen {
    :lead_lines => play.toggle_lead_lines()
    :restart => play.begin()
  }
}

pub view Toolbar() {
  <div class="toolbar">
    <Tool does={:lead_lines} aria-pressed={play.has_lead_lines}>
      <Icon name={icons.drafting_compass}/>
    </Tool>
    <Tool does={:restart}><Icon name={icons.rotate_ccw}/></Tool>
  </div>
  <tooltips.Tooltips/>
}

view Tool(does: Action, children: view(), ...button) {
  command = commands.first_where(it => it.id == does) else return
  <button
    aria-label={command.label}
    data-tip={command.label}
    data-tip-keys={command.keys.upper_ascii()}
    on.click={run(does)}
    ...
  >
    children()
    <span>{command.label}</span>
  </button>
}
