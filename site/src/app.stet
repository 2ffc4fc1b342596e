import ./chart/chart { Chart }

view Page() {
  <main class="dark">
    <h1>"Typhoon Track and Crews"</h1>
    <Chart/>
  </main>
}
