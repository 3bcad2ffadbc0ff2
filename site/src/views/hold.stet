// The notice that's shown while the timers are out of sight.
import /site/src/sight

pub view Hold() {
  <div class="hold">
    <p role="alert">"The booth is on hold."</p>
    <button class="primary small" on.click={sight.show_booth()}>"Back to the baths"</button>
  </div>
}
