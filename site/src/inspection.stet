// What the chief is looking into: a panel, and a staging site.
import ./rules/islands { Depot }
import ./rules/staging { Site }
import ./session

pub table Panel | label: Str {
  staging       | "Staging"
}

pub var panel = Panel.staging
var wanted_depot: Depot? = none

// The site whose journeys are shown. If the one that was asked for is ruled out, it's the best.
pub live site: Site? = session.plan.sites.first_where(site => site.depot == @wanted_depot)
  else session.plan.recommended()

pub fn show_panel(chosen: Panel) { @panel = chosen }

// Choosing the recommended site goes back to following the recommendation.
pub fn show_site(depot: Depot) {
  @wanted_depot = if session.plan.recommended()?.depot == depot { none } else { depot }
}
