import ./views/clock_panel { ClockPanel }

view Page() {
  <div class="page dark">
    <header class="top-bar screen-only"><h1>"Penalty Box Clock"</h1></header>
    <main>
      <div class="bench screen-only">
        <div class="centre"><ClockPanel/></div>
      </div>
    </main>
  </div>
}
