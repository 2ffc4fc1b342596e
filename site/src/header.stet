// The page's title, and the controls that act on the whole drill.
import browser
import icons { Icon }
import widgets/dialog
import ./briefing { briefing }
import ./editing
import ./help { Help }
import ./rules/scenarios { Scenario, scenario_of }
import ./session

pub view Header() {
  var shows_help = false

  <header>
    <h1><Icon name={icons.tornado}/>"Typhoon Track and Crews"</h1>
    <p class="hint">
      "Drag the storm's lettered waypoints, and watch the islands close and reopen."
    </p>
    <ScenarioPicker/>
    <Tool label="Undo" disabled={not session.can_undo} on.click={session.step_back()}>
      <Icon name={icons.undo_2}/>
    </Tool>
    <Tool label="Redo" disabled={not session.can_redo} on.click={session.step_forward()}>
      <Icon name={icons.redo_2}/>
    </Tool>
    <Tool label="Download a briefing" on.click={download_briefing()}>
      <Icon name={icons.download}/>
    </Tool>
    <Tool label="How it works" on.click={@shows_help = true}><Icon name={icons.info}/></Tool>
  </header>
  if @shows_help { <Help on.close={@shows_help = false}/> }
}

fn download_briefing() {
  Files.download(File([briefing(session.drill, session.plan)], "typhoon-briefing.txt"))
}

view Tool(label: Str, children: view(), ...button) {
  <button class="ghost icon" aria-label={label} data-tip={label} ...>children()</button>
}

action ask_to_load(scenario: Scenario) {
  skip if running

  if session.has_own_storm() {
    agrees = await dialog.confirm("Replace your own storm?", accept: "Replace", decline: "Keep")
    if not agrees { return }
  }

  editing.load(scenario)
}

view ScenarioPicker() {
  live current = scenario_of(session.drill.track)

  <select
    aria-label="Storm"
    value={@current}
    on.change={if value is some(scenario) { ask_to_load(scenario) }}
  >
    if @current is none { <option value="">"Your own storm"</option> }
    for scenario in Scenario.all { <option value={scenario.name}>{scenario.label}</option> }
  </select>
}
