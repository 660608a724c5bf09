// The buttons at the top of the sheet, Closer's under the plan, and the keys that do the same
// things.
import icons { Icon }
import widgets/dialog
import widgets/shortcuts { Command }
import widgets/tooltips
import ./audio/soundtrack
import ./focus
import ./legend { Legend }
import ./play

pub type Action = lead_lines | closer | show_me | pause | go_over | restart | sound | help

const commands = [
  Command { id: Action.lead_lines, label: "Lead lines", keys: "l" },
  Command { id: Action.closer, label: "Closer", keys: "c" },
  Command { id: Action.show_me, label: "Show me", keys: "s" },
  Command { id: Action.pause, label: "Pause", keys: "p" },
  Command { id: Action.go_over, label: "Go over it", keys: "g" },
  Command { id: Action.restart, label: "Restart", keys: "r" },
  Command { id: Action.sound, label: "Sound", keys: "m" },
  Command { id: Action.help, label: "Key", keys: "?" },
]

var shows_key = false
var listener = shortcuts.Listener()

pub fn press(event: KeyEvent) {
  if not event.repeat and @listener.press(event, commands) is some(chosen) { run(chosen) }
}

fn run(chosen: Action) {
  focus.after(:using(chosen))
  match chosen {
    :lead_lines => play.toggle_lead_lines()
    :closer => play.toggle_closer()
    :show_me => play.begin(as_mode: :watching)
    :pause => play.set_paused(not play.is_paused)
    :go_over => play.go_over()
    :restart => play.begin()
    :sound => soundtrack.toggle()
    :help => {
      // A rehearsal goes round and round, so there's nothing in it to miss.
      if play.mode != :rehearsing { play.set_paused(true) }
      @shows_key = true
    }
  }
}

fn close_key() {
  @shows_key = false
  focus.after(:closing_the_key)
}

pub view Toolbar() {
  <div class="toolbar">
    <Tool does={:lead_lines} aria-pressed={play.has_lead_lines}>
      <Icon name={icons.drafting_compass}/>
    </Tool>
    <Tool does={:show_me}><Icon name={icons.footprints}/></Tool>
    <Tool does={:pause} aria-pressed={play.is_paused}><Icon name={icons.pause}/></Tool>
    <Tool does={:restart}><Icon name={icons.rotate_ccw}/></Tool>
    <Tool does={:sound} aria-pressed={soundtrack.is_on}>
      <Icon name={if soundtrack.is_on { icons.volume_2 } else { icons.volume_x }}/>
    </Tool>
    <Tool does={:help}><Icon name={icons.info}/></Tool>
  </div>
  <tooltips.Tooltips/>
  if @shows_key {
    <dialog.Dialog aria-label="Key to the drawing" on.close={close_key()}>
      <header>
        <h2>"Key to the drawing"</h2>
        <button class="primary" on.click={close_key()}>"Close"</button>
      </header>
      <Legend/>
      <shortcuts.Sheet commands={commands}/>
    </dialog.Dialog>
  }
}

// A phone has no room for this among the other tools. Its tip goes below it, clear of the plan.
pub view CloserButton() {
  <Tool
    does={:closer}
    class="closer"
    aria-pressed={play.is_closer}
    data-tip-side="bottom"
    // The plan would put a lifted foot down if it lost the focus.
    on.mousedown={event.prevent_default()}
    // A second finger never clicks, so each touch is taken here, in place of its click.
    on.touchend={
      event.prevent_default()
      run(:closer)
    }
  >
    <Icon name={icons.zoom_in}/>
  </Tool>
}

view Tool(does: Action, children: view(), ...button) {
  command = commands.first_where(it => it.id == does) else return
  <button
    aria-label={command.label}
    data-tip={command.label}
    data-tip-keys={command.keys.upper_ascii()}
    on.click={run(does)}
    ...
  >
    children()
    <span>{command.label}</span>
  </button>
}
