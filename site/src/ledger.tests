import ./lockers { dots }

fn keepsake_of(picture: Picture, edition: Str) -> Keepsake {
  var packed = Bundle()
  packed.pack(picture)
  packed.keepsake(edition, :brights)
}

fn opened_on(picture: Picture) -> Ledger {
  var ledger = Ledger(:brights)
  found = keepsake_of(picture, "first")
  ledger.note_opened(found, Bundle.unpack(found) else panic("the picture is damaged"))
  ledger
}

test "a change is unwritten until the device takes it" {
  var ledger = opened_on(dots([1]))
  (opened, changed) = (ledger.bundle.picture, dots([1, 2]))
  expect ledger.keeps(opened) and not ledger.keeps(changed) and ledger.is_new_picture(changed)
  kept = ledger.begin_write(changed, :brights, "second")
  expect ledger.state == :unwritten and not ledger.is_new_picture(changed)
  ledger.note_picture_write(kept, false)
  expect ledger.state == :unwritten and ledger.notices() == [:refused]
  ledger.note_picture_write(kept, true)
  expect ledger.keeps(changed) and ledger.notices() == []
}

test "a look finds this tab's picture, another tab's, or none" {
  var ledger = opened_on(dots([1]))
  ledger.note_look(keepsake_of(dots([1]), "second"))
  expect ledger.state == :kept and not ledger.has_lost_place()
  ledger.note_look(keepsake_of(dots([2]), "third"))
  expect ledger.state == :superseded and ledger.has_lost_place()
  ledger.note_look(none)
  expect ledger.state == :erased and ledger.notices() == []
}

test "a write that's refused leaves a warning up" {
  var ledger = if each(false, true) { opened_on(dots([1])) } else { Ledger(:brights) }
  if ledger.state.has_opened {
    ledger.note_failed_look()
  } else {
    ledger.note_failure_to_open(:damaged)
  }

  [warning] = ledger.notices() else panic("there should be one notice")
  kept = ledger.begin_write(dots([2]), :brights, "second")
  ledger.note_picture_write(kept, false)
  expect ledger.notices() == [:refused, warning]
}

test "what was done before a failed opening calls for no more tries, but is new once it opens" {
  var ledger = Ledger(:brights)
  ledger.note_failure_to_open(:out_of_reach)
  ledger.end_try(dots([1]), :brights)
  ledger.note_chosen_inks(:darks)
  expect not ledger.is_new_picture(dots([1])) and not ledger.are_new_inks(:darks)
  ledger.note_nothing_to_open()
  expect ledger.is_new_picture(dots([1])) and ledger.are_new_inks(:darks)
}
