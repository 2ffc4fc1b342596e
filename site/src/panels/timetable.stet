// Every place's closing and reopening times.
import fields
import extra/data_table
import ../inspection
import ../playback
import ../rules/clock { forecast_hours }
import ../rules/closure { Closure }
import ../rules/islands { Place, places }
import ../session
import ../status { closes_text, reopens_text, status_at }

table Kind   | label: Str {
  every_kind | "All"
  districts  | "Districts"
  ferries    | "Ferries"
  depots     | "Depots"
}

table is_listed(kind: Kind, place: Place) -> Bool {
  :every_kind | _            => true
  :districts  | :district(_) => true
  :ferries    | :ferry(_)    => true
  :depots     | :depot(_)    => true
  _           | _            => false
}

// What the table sorts by. `index` is the place's position in `places`.
data Row { index: Int, name: Text, closes: Int, reopens: Int }
Row is fields.Fields

// A place that stays open sorts after all that close.
const not_closed = forecast_hours + 1

const columns: List<data_table.Column> = [
  data_table.column("name", "Place"),
  data_table.column("span", "", sortable: false, has_data: false),
  data_table.column("closes", "Closes"),
  data_table.column("reopens", "Reopens"),
]

var kind = Kind.every_kind

live rows = List.filled_by(places.size, row_at).filter(row => is_listed(@kind, places[row.index]))

fn row_at(index: Int) -> Row {
  closure = session.plan.survey.at(places[index]).closure
  Row {
    index,
    name: places[index].label(),
    closes: closure?.closes else not_closed,
    reopens: closure?.reopens else not_closed,
  }
}

pub view Timetable() {
  live table =
    data_table.table(@rows, row => row.name, columns, default_sort: "closes", is_paged: false)

  <div class="kinds segmented" role="group" aria-label="Places to list">
    for choice in Kind.all {
      <button class="small" aria-pressed={choice == @kind} on.click={@kind = choice}>
        {choice.label}
      </button>
    }
  </div>
  <p class="note">
    "These times hold for every tested track. Closing rounds earlier and reopening later. "
    "A bar's bright part is the forecast track alone."
  </p>
  <data_table.Table table={@table} label="Closing times" cards={false} class="timetable">
    view cell(row, field) { <Cell place={places[row.index]} field={field}/> }
  </data_table.Table>
}

view Cell(place: Place, field: Str) {
  live exposure = session.plan.survey.at(place)

  match field {
    "name" => {
      <button
        class="plain place is-{status_at(@exposure, playback.minute).name}"
        data-name={place.label()}
        on.click={inspection.show_place(place)}
      >
        {place.label()}
      </button>
    }
    "span" => <Span any_track={@exposure.closure} forecast={@exposure.closure_on(:forecast)}/>
    "closes" => <span class="closes" class.muted={@exposure.stays_open()}>
      {closes_text(@exposure.closure)}
    </span>
    else => <span class="reopens" class.muted={@exposure.stays_open()}>
      {reopens_text(@exposure.closure)}
    </span>
  }
}

view Span(any_track: Closure?, forecast: Closure?) {
  <svg class="span" viewBox="0 0 {forecast_hours} 10" preserveAspectRatio="none" aria-hidden="true">
    for hour in 0..forecast_hours by 24 {
      <rect class="day" x={hour} y="2" width="23.3" height="6"/>
    }
    if any_track is some(closed) {
      <rect
        class="any-track"
        x={closed.closes}
        y="2"
        width={closed.reopens - closed.closes}
        height="6"
      />
    }
    if forecast is some(closed) {
      <rect
        class="forecast"
        x={closed.closes}
        y="2"
        width={closed.reopens - closed.closes}
        height="6"
      />
    }
    <rect class="now" x={playback.minute / 60} width="0.9" height="10"/>
  </svg>
}
