import icons { Icon }
import widgets/shortcuts { Command }
import widgets/tooltips { Tooltips }
import ./chart/chart { Chart }
import ./panels/panels { Panels }
import ./session
import ./transport { Transport }

type Shortcut = undo | redo | cancel

const commands: List<Command<Shortcut>> = [
  Command { id: :undo, label: "Undo", keys: "mod+z" },
  Command { id: :redo, label: "Redo", keys: "mod+shift+z" },
  Command { id: :cancel, label: "Cancel a drag", keys: "escape" },
]

fn run(shortcut: Shortcut) {
  match shortcut {
    :undo => session.step_back()
    :redo => session.step_forward()
    :cancel => session.drop_draft()
  }
}

view Page() {
  var listener = shortcuts.Listener()

  <div
    class="app dark"
    on.keydown={if @listener.press(event, commands) is some(shortcut) { run(shortcut) }}
  >
    <Header/>
    <main>
      <section class="stage" aria-label="The storm's track">
        <Chart/>
        <div class="time"><Transport/></div>
      </section>
      <Panels/>
    </main>
    <Tooltips/>
  </div>
}

view Header() {
  <header>
    <h1><Icon name={icons.tornado}/>"Typhoon Track and Crews"</h1>
    <button
      class="ghost icon"
      aria-label="Undo"
      data-tip="Undo"
      disabled={not session.can_undo}
      on.click={session.step_back()}
    >
      <Icon name={icons.undo_2}/>
    </button>
    <button
      class="ghost icon"
      aria-label="Redo"
      data-tip="Redo"
      disabled={not session.can_redo}
      on.click={session.step_forward()}
    >
      <Icon name={icons.redo_2}/>
    </button>
  </header>
}
