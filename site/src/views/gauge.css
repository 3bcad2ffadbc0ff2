.gauge {
  --red: #a5392d;
  position: relative;
  display: block;
  width: 100%;
  height: 10px;
  border-radius: 5px;
  background: linear-gradient(to right, #5b4641 80%, var(--red) 80%);
}

.blank { background: #5b4641 }
.safe { position: absolute; inset-block: 0; background: var(--ready) }

.needle {
  position: absolute;
  inset-block: -4px;
  width: 4px;
  margin-left: -2px;
  border-radius: 2px;
  background: #fff;
  box-shadow: 0 0 0 2px var(--night);
  transition: left 0.1s linear;
}

/* The advice calls the parts by their colors, so those stay. The edge suits any page behind them. */
@media (forced-colors: active) {
  .gauge { --red: #f03a2e; forced-color-adjust: none; outline: 1px solid CanvasText }
}
