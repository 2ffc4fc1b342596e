import widgets/shortcuts
import widgets/tooltips { Tooltips }
import ./chart/chart { Chart }
import ./commands { commands, run }
import ./header { Header }
import ./panels/panels { Panels }
import ./transport { Transport }

view Page() {
  var listener = shortcuts.Listener()

  <div
    class="app dark"
    on.keydown={if @listener.press(event, commands) is some(shortcut) { run(shortcut) }}
  >
    <Header/>
    <main>
      <section class="stage" aria-label="The storm's track">
        <Chart/>
        <div class="time"><Transport/></div>
      </section>
      <Panels/>
    </main>
    <Tooltips/>
  </div>
}
