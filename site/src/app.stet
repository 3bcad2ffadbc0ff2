import ./views/coach { Coach }
import ./views/stations { Stations }

view Page() {
  <main class="dark"><Stations/><Coach/></main>
}
