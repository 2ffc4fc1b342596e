import widgets/dialog
import widgets/shortcuts
import widgets/tooltips { Tooltips }
import ./chart/chart { Chart }
import ./commands { commands, run }
import ./editing
import ./header { Header }
import ./panels/panels { Panels }
import ./session
import ./transport { Transport }

// A chief's own storm is never replaced without a yes.
claim before editing.load(_) {
  session.has_own_storm returned false or dialog.confirm returned true
}

view Page() {
  var listener = shortcuts.Listener()

  <div
    class="app dark"
    on.keydown={if @listener.press(event, commands()) is some(shortcut) { run(shortcut) }}
  >
    <Header/>
    <main>
      // A handle only starts its drag, and has an on.pointermove so that it keeps the pointer. The
      // rest of the drag bubbles up to here, from the chart and the timeline alike.
      <section
        class="stage"
        aria-label="The storm's track"
        on.pointermove={editing.follow(event)}
        on.pointerup={editing.release(event)}
        on.pointercancel={editing.release(event, keeps: false)}
      >
        <Chart/>
        <div class="time"><Transport/></div>
      </section>
      <Panels/>
    </main>
    <dialog.ConfirmDialog/>
    <Tooltips/>
  </div>
}
