.hold {
  position: fixed;
  z-index: 1;
  inset: 0.5rem 0.5rem auto auto;
  display: flex;
  gap: 0.7rem;
  align-items: center;
  padding: 0.4rem 0.4rem 0.4rem 0.8rem;
  border: 1px solid var(--brass);
  border-radius: 10px;
  background: var(--panel);
  box-shadow: 0 3px 12px #0008;
}

p { margin: 0 }
