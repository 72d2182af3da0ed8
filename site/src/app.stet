import widgets/tooltips
import ./views/board { Board }
import ./views/summary { Summary }

view Page() {
  <main class="page">
    <h1>"Server Move Waves"</h1>
    <Summary/>
    <Board/>
    <tooltips.Tooltips/>
  </main>
}
