/* This is the wide layout. What the others change is in site/layouts.css. */

header { display: flex; gap: clamp(0.3rem, 1.2vw, 1rem); align-items: center; min-height: 3.2rem; padding: 0 0.4rem }
h1 { margin: 0; color: var(--brass); font: italic 700 clamp(0.9rem, 3vw, 1.3rem) var(--font-heading) }
p { margin: 0; color: var(--dim) }
.takings { margin-left: auto; white-space: nowrap }
.takings b { color: var(--cream); font-size: 1.2rem; font-variant-numeric: tabular-nums }
