// The chart, in layers from the sea up.
import ../rules/geometry { chart_height, chart_width }
import ./land
import ./weather

pub view Chart() {
  <svg
    id="chart"
    viewBox="0 0 {chart_width} {chart_height}"
    role="group"
    aria-label="Chart of the islands"
  >
    <land.Sea/>
    <weather.Swath/>
    <land.Land/>
    <weather.Tracks/>
    <weather.Winds/>
    <land.Labels/>
  </svg>
}
