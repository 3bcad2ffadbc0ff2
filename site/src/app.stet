import ./views/stations { Stations }

view Page() {
  <main class="dark"><Stations/></main>
}
