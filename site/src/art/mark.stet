// A paper's mark. Each has its own letter and shape, so that color isn't needed to tell them apart.
import ./palette { ink }
import /site/src/rules/papers { Paper }

data Design { outline: Literal, color: Literal, letter_color: Literal }

table design(paper: Paper) -> Design {
  :glossy  => Design { outline: "M-9 0a9 9 0 0 0 18 0a9 9 0 0 0-18 0Z", color: "#7fdcf5", letter_color: ink }
  :express => Design { outline: "M-8-8H8V8H-8Z", color: "#111", letter_color: "#fff" }
  :sepia   => Design {
    outline: "M-3-7.5a3.6 3.6 0 0 1 6 0a3.6 3.6 0 0 1 4.5 4.5a3.6 3.6 0 0 1 0 6a3.6 3.6 0 0 1-4.5 4.5a3.6 3.6 0 0 1-6 0a3.6 3.6 0 0 1-4.5-4.5a3.6 3.6 0 0 1 0-6a3.6 3.6 0 0 1 4.5-4.5Z",
    color: "#f5c27a",
    letter_color: ink,
  }
}

// A mark as a picture on its own, and not as part of a larger drawing.
pub view MarkPicture(paper: Paper) {
  <svg class="paper-mark" viewBox="-10 -10 20 20" role="img" aria-label={paper.title}>
    <Mark paper={paper}/>
  </svg>
}

// This is 20 units across, and is drawn round its middle.
pub view Mark(paper: Paper) {
  Design { outline, color, letter_color } = design(paper)

  <path d={outline} fill={color} stroke={letter_color}/>
  <text y="5" text-anchor="middle" font-size="14" font-weight="700" fill={letter_color}>
    {paper.title.first_bytes(1)}
  </text>
}
