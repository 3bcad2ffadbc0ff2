// A bar that shows a soak's safe span, with a needle at the time that it has had.
import /site/src/rules/baths { Soak }

// Every safe span ends this far along its gauge, as a percentage.
const span_end = 80

pub view Gauge(soak: Soak, has_needle: Bool = true) {
  start = min(percent_along(soak, soak.needed()), span_end)

  <span class="gauge">
    <span class="safe" style.left="{start}%" style.width="{span_end - start}%"></span>
    if has_needle {
      <span class="needle" style.left="{percent_along(soak, soak.ticks)}%"></span>
    }
  </span>
}

fn percent_along(soak: Soak, ticks: Int) -> Int { min(ticks * span_end / soak.bath.longest, 100) }
