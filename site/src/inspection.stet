// What the chief is looking into: a panel, a staging site and a place.
import ./rules/islands { Depot, Place }
import ./rules/staging { Site }
import ./session

pub table Panel | label: Str {
  staging       | "Staging"
  repairs       | "Repairs"
  times         | "Closing times"
  settings      | "Storm and limits"
}

pub var panel = Panel.staging
pub var place: Place? = none
var wanted_depot: Depot? = none

// The site whose journeys are shown. It's the staging site, unless another safe one was asked for.
pub live site: Site? = session.plan.sites.first_where(site => site.depot == @wanted_depot)
  else session.plan.staging_site()

pub fn show_panel(chosen: Panel) { @panel = chosen }

// Opening the staging site goes back to showing wherever the crews stage.
pub fn show_site(depot: Depot) {
  @wanted_depot = if session.plan.staging_site()?.depot == depot { none } else { depot }
}

pub fn show_place(chosen: Place) {
  @place = chosen
  @panel = :times
  Window.scroll_into_view("detail")
}

pub fn hide_place() { @place = none }
