/* This is the wide layout. What the others change is in site/layouts.css. */

.save-notice { color: var(--overdue); font-weight: 600 }
.brief { display: none; white-space: nowrap }
