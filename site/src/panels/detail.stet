// One place's wind over time, on each of the five tracks, and the most on any track.
import icons { Icon }
import ../chart/paths
import ../inspection
import ../playback
import ../rules/clock { day_name, forecast_hours, step_count, step_minutes, steps_per_hour }
import ../rules/course { Shift }
import ../rules/exposure { Exposure }
import ../rules/geometry { Point }
import ../rules/islands { Place }
import ../session
import ../status { closure_text }

pub view Detail(place: Place) {
  live exposure = session.plan.survey.at(place)

  <section id="detail" class="detail" aria-label="Wind at {place.label()}">
    <header>
      <h2>{place.label()}</h2>
      <button
        class="ghost icon small"
        aria-label="Close {place.label()}"
        on.click={inspection.hide_place()}
      >
        <Icon name={icons.x}/>
      </button>
    </header>
    <p class="summary">
      "{closure_text(@exposure.closure)}. The wind peaks at {@exposure.peak()} km/h."
    </p>
    <WindPlot exposure={@exposure}/>
    <p class="key">
      "The most wind on any track from far left to far right."
      if @exposure.is_closed_only_between() { " This place is closed between the tracks." }
    </p>
    <dl>
      for shift in Shift.all {
        <div class.shown={shift == playback.shift}>
          <dt>{shift.label}</dt>
          <dd>{closure_text(@exposure.closure_on(shift))}</dd>
        </div>
      }
    </dl>
  </section>
}

// The plot is a step wide for each step, and this tall.
const height = 150.0

view WindPlot(exposure: Exposure) {
  live km_h_tall = F64(max(exposure.peak(), exposure.limit)) * 1.15
  live curves = exposure.by_track.map(winds => curve(winds, @km_h_tall))
  live any_track = curve(exposure.figures, @km_h_tall)
  live limit_y = down(exposure.limit, @km_h_tall)

  <svg viewBox="0 0 {step_count} {height + 24.0}" role="img" aria-label="Wind on each tested track">
    if exposure.closure is some(closed) {
      <rect
        class="closed"
        x={closed.closes * steps_per_hour}
        width={(closed.reopens - closed.closes) * steps_per_hour}
        height={height}
      />
    }
    for hour in 0..forecast_hours by 24 {
      <path class="day" d="M{hour * steps_per_hour} 0V{height + 20.0}"/>
      <text x={hour * steps_per_hour + 6} y={height + 19.0}>{day_name(hour)}</text>
    }
    <path class="any-track" d={@any_track}/>
    for shift in Shift.all {
      <path class="wind" class.shown={shift == playback.shift} d={@curves[Int(shift)]}/>
    }
    <path class="limit" d="M0 {@limit_y}H{step_count}"/>
    <text class="limit-label" x="6" y={@limit_y - 6.0}>"Limit {exposure.limit}"</text>
    <path class="now" d="M{playback.minute / step_minutes} 0V{height}"/>
  </svg>
}

fn down(wind: Int, km_h_tall: F64) -> F64 { (height * (1.0 - F64(wind) / km_h_tall)).round_to(1) }

fn curve(winds: [Int], km_h_tall: F64) -> Text {
  paths.line(List.filled_by(winds.size, step => Point {
    x: F64(step),
    y: down(winds[step], km_h_tall),
  }))
}
