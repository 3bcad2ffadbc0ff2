// The best takings on each kind of shift, which are kept in this browser.
import storage

import ./rules/shift { Rota }

live best_cents = storage.slot("best_cents", Map<Text, Size>())

pub fn best(rota: Rota) -> Int? { @best_cents.value.get(rota.name) }

pub fn record(rota: Rota, cents: Size) {
  if cents == 0 { return }
  @best_cents.change(it => it[rota.name] = max(it.get(rota.name) else 0, cents))
}
