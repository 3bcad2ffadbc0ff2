/* This is the wide layout. What the others change is in site/layouts.css. */

.coach {
  display: grid;
  grid-template-columns: auto 1fr auto;
  gap: 0.6rem;
  align-items: center;
  min-height: 2.9rem;
  padding: 0.3rem 0.8rem;
  border-top: 1px solid var(--edge);
  background: #0004;
  color: var(--brass);
}

p { margin: 0; color: var(--cream); line-height: 1.25 }
.refused { background: #6b1f1a }
.corner { position: relative; display: flex; gap: 0.8rem; align-items: center }
