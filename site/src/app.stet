import ./views/board { Board }

view Page() {
  <main class="page"><h1>"Server Move Waves"</h1><Board/></main>
}
