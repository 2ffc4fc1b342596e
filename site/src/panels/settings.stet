// Sliders for the chosen waypoint, the forecast error and the wind limits.
import icons { Icon }
import ../editing
import ../rules/clock { hour_text }
import ../rules/plan { most_error }
import ../rules/survey { highest_limit, lowest_limit }
import ../rules/track { longest_reach, shortest_reach, strongest, weakest }
import ../rules/wind { Quadrant, gale }
import ../session
import ./slider { Slider }

pub view Settings() {
  live drill = session.drill

  <WaypointSettings/>
  <h3>"Forecast error"</h3>
  <Slider
    label="Sideways shift"
    amount={@drill.error}
    low={0}
    high={most_error}
    reading="{@drill.error} km a day"
    on.slide={editing.slide((edit drill) => drill.error = value)}
  />
  <p class="note">
    "By Wednesday, the tested tracks stray up to {@drill.error * 2} km to each side of the forecast."
  </p>
  <h3>"Wind limits"</h3>
  <Slider
    label="Crews and depots"
    amount={@drill.limits.crews}
    low={lowest_limit}
    high={highest_limit}
    reading="{@drill.limits.crews} km/h"
    on.slide={editing.slide((edit drill) => drill.limits.crews = value)}
  />
  <Slider
    label="Ferries"
    amount={@drill.limits.ferries}
    low={lowest_limit}
    high={highest_limit}
    reading="{@drill.limits.ferries} km/h"
    on.slide={editing.slide((edit drill) => drill.limits.ferries = value)}
  />
}

view WaypointSettings() {
  live waypoint = editing.waypoint
  live hours = session.drill.track.hour_range(editing.chosen)

  <h3>"Waypoint"</h3>
  <div class="toolbar">
    <div class="segmented" role="group" aria-label="Waypoint to change">
      for index in 0..session.drill.track.waypoints.size {
        <button
          class="small"
          aria-label="Choose {editing.letter(index)}"
          aria-pressed={index == editing.chosen}
          on.click={editing.choose(index)}
        >
          {editing.letter(index)}
        </button>
      }
    </div>
    <button class="ghost small" disabled={not editing.can_add} on.click={editing.add_waypoint()}>
      <Icon name={icons.plus}/>"Add next"
    </button>
    <button
      class="ghost small"
      disabled={not editing.can_remove}
      on.click={editing.remove_waypoint()}
    >
      <Icon name={icons.trash_2}/>"Remove"
    </button>
  </div>
  <Slider
    label="Arrives"
    amount={@waypoint.hour}
    low={@hours.0}
    high={@hours.1}
    step={1}
    reading={hour_text(@waypoint.hour)}
    on.slide={editing.slide_waypoint((edit track, index) => track.set_hour(index, value))}
  />
  <Slider
    label="Strength"
    amount={@waypoint.strength}
    low={weakest}
    high={strongest}
    reading="{@waypoint.strength} km/h"
    on.slide={editing.slide_waypoint((edit track, index) => track.set_strength(index, value))}
  />
  for quadrant in Quadrant.all {
    <Slider
      label="Reach {quadrant.label}"
      amount={@waypoint.radius(quadrant)}
      low={shortest_reach}
      high={longest_reach}
      reading="{@waypoint.radius(quadrant)} km"
      on.slide={editing.slide_waypoint(
        (edit track, index) => track.set_radius(index, quadrant, value)
      )}
    />
  }
  <p class="note">"Reach is how far from the eye the wind blows at {gale} km/h."</p>
}
