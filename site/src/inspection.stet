// What the chief is looking into: a panel, a staging site and a place.
import ./rules/islands { Depot, Place }
import ./rules/staging { Site }
import ./session

pub table Panel | label: Str {
  staging       | "Staging"
  repairs       | "Repairs"
  times         | "Closing times"
  settings      | "Storm and limits"
}

pub var panel = Panel.staging
pub var place: Place? = none
var wanted_depot: Depot? = none

// The site whose journeys are shown. If the one that was asked for is ruled out, it's the best.
pub live site: Site? = session.plan.sites.first_where(site => site.depot == @wanted_depot)
  else session.plan.recommended()

pub fn show_panel(chosen: Panel) { @panel = chosen }

// Choosing the recommended site goes back to following the recommendation.
pub fn show_site(depot: Depot) {
  @wanted_depot = if session.plan.recommended()?.depot == depot { none } else { depot }
}

pub fn show_place(chosen: Place) {
  @place = chosen
  @panel = :times
  Window.scroll_into_view("detail")
}

pub fn hide_place() { @place = none }
