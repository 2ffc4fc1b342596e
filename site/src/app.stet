import icons { Icon }
import widgets/shortcuts { Command }
import widgets/tooltips { Tooltips }
import ./chart/chart { Chart }
import ./editing
import ./panels/panels { Panels }
import ./playback
import ./rules/scenarios { Scenario }
import ./session
import ./transport { Transport }

type Shortcut = play | remove | undo | redo | cancel

const commands: List<Command<Shortcut>> = [
  Command { id: :play, label: "Play or pause", keys: "p" },
  Command { id: :remove, label: "Remove the chosen waypoint", keys: "delete" },
  Command { id: :undo, label: "Undo", keys: "mod+z" },
  Command { id: :redo, label: "Redo", keys: "mod+shift+z" },
  Command { id: :cancel, label: "Cancel a drag", keys: "escape" },
]

fn run(shortcut: Shortcut) {
  match shortcut {
    :play => playback.toggle()
    :remove => editing.remove_waypoint()
    :undo => session.step_back()
    :redo => session.step_forward()
    :cancel => session.drop_draft()
  }
}

view Page() {
  var listener = shortcuts.Listener()

  <div
    class="app dark"
    on.keydown={if @listener.press(event, commands) is some(shortcut) { run(shortcut) }}
  >
    <Header/>
    <main>
      <section class="stage" aria-label="The storm's track">
        <Chart/>
        <div class="time"><Transport/></div>
      </section>
      <Panels/>
    </main>
    <Tooltips/>
  </div>
}

view Header() {
  <header>
    <h1><Icon name={icons.tornado}/>"Typhoon Track and Crews"</h1>
    <ScenarioPicker/>
    <button
      class="ghost icon"
      aria-label="Undo"
      data-tip="Undo"
      disabled={not session.can_undo}
      on.click={session.step_back()}
    >
      <Icon name={icons.undo_2}/>
    </button>
    <button
      class="ghost icon"
      aria-label="Redo"
      data-tip="Redo"
      disabled={not session.can_redo}
      on.click={session.step_forward()}
    >
      <Icon name={icons.redo_2}/>
    </button>
  </header>
}

view ScenarioPicker() {
  live current = Scenario.all.first_where(scenario => scenario.track() == session.drill.track)

  <select
    aria-label="Storm"
    value={@current}
    on.change={if value is some(scenario) { editing.load(scenario) }}
  >
    if @current is none { <option value="">"Your own storm"</option> }
    for scenario in Scenario.all { <option value={scenario.name}>{scenario.label}</option> }
  </select>
}
