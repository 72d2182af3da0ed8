view Page() {
  <main class="flow"><h1>"Server Move Waves"</h1></main>
}
