// A bar that shows a soak's safe span, with a needle at the time that it has had.
import /site/src/rules/baths { Soak }
import /site/src/rules/papers { Paper }

// Every safe span ends this far along its gauge, as a percentage. The red has the rest, and
// gauge.css is told how much that is.
pub const span_end = 80

pub view Gauge(soak: Soak, paper: Paper, has_needle: Bool = true) {
  longest = soak.longest(paper)

  <span class="gauge" style.--red-width="{100 - span_end}%">
    if soak.has_safe_span(paper) {
      <span
        class="safe"
        style.width="{span_end - percent_along(soak.needed(paper), longest)}%"
      ></span>
    }
    if has_needle {
      <span class="needle" style.left="{percent_along(soak.ticks, longest)}%"></span>
    }
  </span>
}

// The gauge of a bath that has no more strips to come.
pub view BlankGauge() {
  <span class="gauge blank"></span>
}

fn percent_along(ticks: Int, longest: Int) -> Int { min(ticks * span_end / longest, 100) }
