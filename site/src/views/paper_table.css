.papers { min-width: 0 }
b { margin-left: 0.4em }
p { margin: 0.7rem 0 0; color: var(--dim); font-size: 0.85rem }
