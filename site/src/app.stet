import widgets/tooltips
import ./views/board { Board }
import ./views/chart { Chart }
import ./views/summary { Summary }
import ./views/timeline { Timeline }

view Page() {
  <main class="page">
    <h1>"Server Move Waves"</h1>
    <Summary/>
    <Board/>
    <Timeline/>
    <Chart/>
    <tooltips.Tooltips/>
  </main>
}
