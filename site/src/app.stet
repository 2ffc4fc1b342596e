import ./chart/chart { Chart }
import ./transport { Transport }

view Page() {
  <main class="dark">
    <h1>"Typhoon Track and Crews"</h1>
    <Chart/>
    <Transport/>
  </main>
}
