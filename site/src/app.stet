import widgets/toasts
import widgets/tooltips
import ./views/overview { Overview }
import ./views/summary { Summary }

view Page() {
  <main class="page">
    <h1>"Server Move Waves"</h1>
    <Summary/>
    <Overview/>
    <toasts.ToastList/>
    <tooltips.Tooltips/>
  </main>
}
