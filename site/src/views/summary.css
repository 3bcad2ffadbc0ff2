.summary {
  display: flex;
  flex-wrap: wrap;
  gap: 0.8rem 2.5rem;
  align-items: center;
  justify-content: center;
  padding: 1.2rem;
  border: 1px solid var(--edge);
  border-radius: 16px;
  outline: none;
  background: var(--panel);
  text-align: center;
  scroll-margin-top: 5rem;
}

h2 { margin: 0; font: 700 1.4rem var(--font-heading) }
.rating { margin: 0; color: var(--brass); font-size: 3rem; line-height: 1 }
.tally, .best { margin: 0.3rem 0 0; color: var(--dim) }
