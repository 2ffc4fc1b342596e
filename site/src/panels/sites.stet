// The hardest-hit lines, and the staging sites in order of how soon they reach them.
import ../editing
import ../inspection
import ../rules/damage { Target }
import ../rules/islands { Depot }
import ../rules/journey { Journey }
import ../rules/staging { Site, find_summary, obstacle }
import ../session
import ../wording

pub view Sites() {
  live plan = session.plan
  live ruled_out = Depot.all.filter(depot => not @plan.survey.at(:depot(depot)).stays_open())

  <Targets/>
  if not @plan.sites.is_empty() {
    <h3>
      "Safe sites" if not @plan.targets.is_empty() { <small>"Average arrival"</small> }
    </h3>
    <ol class="sites">
      for index, site in @plan.sites key site.depot { <SiteRow rank={index + 1} site={site}/> }
    </ol>
  }
  if not @ruled_out.is_empty() {
    <h3>"Ruled out"</h3>
    <ul class="ruled-out">
      for depot in @ruled_out {
        <li>
          <b>{depot.label}</b>
          if @plan.choice == depot { <ChoiceMark/> }
          <small>{wording.closing_tracks_text(@plan.survey.at(:depot(depot)))}</small>
        </li>
      }
    </ul>
  }
}

view Targets() {
  <h3>"Hardest-hit lines"</h3>
  if session.plan.targets.is_empty() {
    <p class="muted">
      "No line gets more wind than its poles can take. Drag the track over an island."
    </p>
  }

  worst = session.plan.targets.first() else return

  <ol class="targets">
    for index, target in session.plan.targets key target.district {
      <li class="crew-{index}">
        <b>{target.district.label}</b>
        <span class="bar"><span style.width="{target.damage * 100 / worst.damage}%"></span></span>
        <small>
          {wording.target_text(target, session.plan.survey.at(:district(target.district)))}
        </small>
      </li>
    }
  </ol>
}

view SiteRow(rank: Int, site: Site) {
  live is_shown = inspection.site?.depot == site.depot
  live is_chosen = session.plan.choice == site.depot
  live summary = find_summary(site, session.plan.targets, session.plan.survey)

  // The list then follows the crews, so an undo opens the site that it brings back.
  fn stage_here() {
    editing.stage_at(site.depot)
    inspection.show_site(site.depot)
  }

  <li class.shown={@is_shown} class.ranks-first={rank == 1} class.chosen={@is_chosen}>
    <button
      class="plain site"
      aria-label={site.depot.label}
      aria-expanded={@is_shown}
      on.click={inspection.show_site(site.depot)}
    >
      <span class="rank">{rank}</span>
      <b>{site.depot.label}</b>
      <small>"peak {site.peak} km/h"</small>
      <span class="average">{wording.summary_text(@summary)}</span>
    </button>
    if @is_chosen { <ChoiceMark/> }
    if @is_shown {
      for index, target in session.plan.targets key target.district {
        <Trip crew={index} depot={site.depot} target={target} journey={site.journeys[index]}/>
      }

      // A button that was `disabled` once pressed would lose the keyboard's focus.
      <button class="small stage-here" aria-disabled={@is_chosen} on.click={stage_here()}>
        "Stage here"
      </button>
    }
  </li>
}

view ChoiceMark() { <span class="choice">"Your choice"</span> }

view Trip(crew: Size, depot: Depot, target: Target, journey: Journey?) {
  <details class="trip crew-{crew}" name="trip">
    <summary>
      <span>"To {target.district.label}"</span>
      <span class="arrival">{wording.arrival_text(journey)}</span>
    </summary>
    if journey is some(found) {
      <ol class="legs">
        for i, (time, step) in wording.itinerary(found) key i {
          <li><time>{time}</time><span>{step}</span></li>
        }
      </ol>
    } else {
      <p class="legs">{wording.obstacle_text(obstacle(depot, target, session.plan.survey))}</p>
    }
  </details>
}
