@import "stet/look";
@import "./layouts.css";

@palette { color: #e9b44c; gray: warm }

:root {
  --font-heading: Georgia, "DejaVu Serif", serif;
  --night: #170d0e;
  --panel: #261617;
  --edge: #4a2e2b;
  --cream: #f8ecd4;
  --dim: #c2a99b;
  --brass: #e9b44c;
  --ready: #6fdc96;
  --urgent: #ffc247;
  --overdue: #ff7a68;
}

html {
  background: radial-gradient(90rem 50rem at 60% 0, #38171a, transparent) no-repeat var(--night);
  color: var(--cream);
}

body { background: none; color: inherit }
dialog { background: var(--panel); color: var(--cream) }

.dark :has(> table) { margin-inline: 0; padding-inline: 0 }
.dark table :is(th, td) { background: var(--panel) }
.dark table th { color: var(--dim) }

.paper-mark { width: 1.3em; height: 1.3em; vertical-align: -0.3em }

.print {
  display: block;
  width: 100%;
}
