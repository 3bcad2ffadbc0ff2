// The best takings on each kind of shift, which are kept in this browser.
import json { Json }
import storage

import ./rules/shift { Rota }

// The keys are the names of the rotas.
data Records { best_cents: Map<Text, Size> = Map() }
Records is Json

live records = storage.slot("records", Records {}, shows_notice: false)
pub live has_failed = @records.has_failed

pub fn best(rota: Rota) -> Int? { @records.value.best_cents.get(rota.name) }

pub fn record(rota: Rota, cents: Size) {
  if cents == 0 { return }
  @records.change(it => it.best_cents[rota.name] = max(it.best_cents.get(rota.name) else 0, cents))
}
