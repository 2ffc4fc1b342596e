// The verdict, and under it a tab for each panel.
import icons { Icon }
import widgets/tabs
import ../editing
import ../inspection { Panel }
import ../session
import ../wording
import ./detail { Detail }
import ./repairs { RepairPlan }
import ./settings { Settings }
import ./sites { Sites }
import ./timetable { Timetable }

pub view Panels() {
  live is_safe = session.plan.staging_site() is not none

  <aside aria-label="The plan">
    // The verdict takes the focus when its button goes.
    <div class="verdict" tabindex="-1" class.is-open={@is_safe} class.is-closed={not @is_safe}>
      <Icon name={if @is_safe { icons.shield_check } else { icons.triangle_alert }}/>
      <h2 aria-live="polite">{wording.headline(session.plan)}</h2>
      <p>{wording.reason(session.verdict)}</p>
      if session.plan.choice is not none {
        <button class="link follow" on.click={editing.stage_at(none)}>"Follow the ranking"</button>
      }
    </div>
    <tabs.Tabs
      id="panels"
      aria-label="Panels"
      items={Panel.all}
      selected={inspection.panel}
      on.select={inspection.show_panel(value)}
    >
      view label(panel) { {panel.label} }
    </tabs.Tabs>
    <tabs.Panel id="panels" class="panel" key={inspection.panel}>
      match inspection.panel {
        :staging => <Sites/>
        :repairs => <RepairPlan/>
        :times => {
          if inspection.place is some(place) { <Detail place={place}/> }
          <Timetable/>
        }
        :settings => <Settings/>
      }
    </tabs.Panel>
  </aside>
}
