// What the chart's colors and lines mean.
import ../session

pub view Legend() {
  <ul class="legend" aria-label="Legend">
    <li class="is-open"><i class="land"></i>"Stays open"</li>
    <li class="is-closing"><i class="land"></i>"Will close"</li>
    <li class="is-closed"><i class="land"></i>"Closed"</li>
    <li class="is-reopened"><i class="land"></i>"Reopened"</li>
    <li><i class="ring crews"></i>"Crews stop at {session.drill.limits.crews} km/h"</li>
    <li><i class="ring ferries"></i>"Ferries at {session.drill.limits.ferries}"</li>
    <li class="is-open"><i class="depot"></i>"Depot and rank"</li>
  </ul>
}
