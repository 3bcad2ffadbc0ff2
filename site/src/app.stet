import ./views/album { Album }
import ./views/coach { Coach }
import ./views/front { Front }
import ./views/stations { Stations }

view Page() {
  <main class="dark">
    <div class="booth">
      <Front/>
      <section aria-label="Behind the wall"><Stations/><Coach/></section>
    </div>
    <Album/>
  </main>
}
