// The chart, in layers from the sea up.
import extra/zoomable { Zoomable }
import ../rules/geometry { chart_height, chart_width }
import ./crews
import ./handles { Handles }
import ./land
import ./legend { Legend }
import ./weather

pub view Chart() {
  <div class="chart">
    <div class="room">
      <Zoomable class="frame" label="Chart" most={4.0} fills={true}>
        <svg
          id="chart"
          viewBox="0 0 {chart_width} {chart_height}"
          role="group"
          aria-label="Chart of the islands"
        >
          <land.Sea/>
          <weather.Swath/>
          <land.Land/>
          <weather.Tracks/>
          <weather.Winds/>
          <crews.Routes/>
          <land.Depots/>
          <crews.Crews/>
          <Handles/>
          <land.Labels/>
        </svg>
      </Zoomable>
    </div>
    <Legend/>
  </div>
}
