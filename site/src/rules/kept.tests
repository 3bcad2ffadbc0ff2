import ./advice { advise }

// A shift that has been played by the advice until it has this many strips in its album.
fn shift_with(rota: Rota, delivered: Size) -> Shift {
  var shift = Shift(rota, 1)
  while shift.album().size < delivered {
    if advise(shift).station() is some(to) { shift.order(to) }
    shift.tick()
  }

  shift
}

test "the fullest album is read back whole, and an empty one isn't kept" {
  shift = shift_with(:new_year, 10)
  expect json.try_decode<KeptAlbum>(json.encode(KeptAlbum.of(shift)))?.strips == shift.album()
  expect KeptAlbum.of(shift_with(:new_year, 0)) is none
}

test "an album that no shift could have made can't be read" {
  (good, bad) = each(
    (`"number":2`, `"number":1`),
    (`"station":"slot"`, `"station":"dryer"`),
    (`"bath":"rinse"`, `"bath":"fixer"`),
    (`"strength":100`, `"strength":0`),
    (`"paper":"glossy"`, `"paper":"matte"`),
    (`"ticks":`, `"ticks":-`),
    (`"bath":"rinse"`, `"bath":"rinse","refilled_at":999`),
    (`"skin":`, `"skin":6`),
    (`"tilt":-`, `"tilt":-90000000000000000`),
    (`"faces":[`, `"faces":[{},`),
    (`"strips":`, `"strips":[],"other":`),
  )
  text = json.encode(KeptAlbum.of(shift_with(:tuesday, 2)))
  expect json.try_decode<KeptAlbum>(text) is not none
  expect json.try_decode<KeptAlbum>(text.replace(good, bad)) is none
}
