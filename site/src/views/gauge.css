/* The green and the red are laid side by side, so that rounding can't leave a gap between them. */
.gauge {
  --red: #a5392d;
  position: relative;
  isolation: isolate;
  display: flex;
  justify-content: end;
  width: 100%;
  height: 10px;
  border-radius: 5px;
  background: #5b4641;
}

.gauge:not(.blank)::after { content: ""; width: var(--red-width); border-radius: 0 5px 5px 0; background: var(--red) }
.safe { position: relative; min-width: 3px; background: var(--ready) }

/* The needle passes under the end of the green, since it's wide enough to hide a narrow one. */
.safe::after { content: ""; position: absolute; z-index: 1; inset: 0 0 0 auto; width: 3px; background: inherit }

.needle {
  position: absolute;
  inset-block: -4px;
  width: 4px;
  margin-left: -2px;
  border-radius: 2px;
  background: #fff;
  box-shadow: 0 0 0 2px var(--night);
  transition: left 0.1s linear;
}

/* The advice calls the parts by their colors, so those stay. The edge suits any page behind them. */
@media (forced-colors: active) {
  .gauge { --red: #f03a2e; forced-color-adjust: none; outline: 1px solid CanvasText }
}
