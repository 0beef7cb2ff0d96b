import ./tests/helpers { usual }

// 3 ml were sold, and then 40 leaked and 20 were suspect, so the alarm is on.
fn leaking() -> Totals {
  var totals = empty()
  totals.add_pulse(:sale(3_000_000), usual)
  for _ in 0..2 { totals.add_pulse(:leakage(20_000_000), usual) }
  for _ in 0..4 { totals.add_pulse(:air, usual) }
  totals.add_suspect(20_000_000, usual)
  totals
}

test "the books come back exactly from their figures" {
  totals = Totals { ..leaking(), fills: 9, interrupted_fills: 8, charged_ml: 3 }
  expect restore(totals.figures(), usual) == totals
}

test "the restored alarm is on only past the new limit, and counts each time that it comes on" {
  quiet = restore(leaking().figures(), Config { ..usual, leak_alarm_ml: 60 })
    else panic("its figures were refused")
  expect not quiet.is_leaking and quiet.leaks == 1
  expect restore(quiet.figures(), Config { ..usual, leak_alarm_ml: 59 })
    is some(Totals { is_leaking: true, leaks: 2, .. })
}

table Forgery              | field: Field       | figure: Int {
  pulse_in_no_account      | :pulses            | 8
  pulse_in_two_accounts    | :air_pulses        | 5
  accounts_overflow        | :air_pulses        | Int.max_value()
  pulse_of_nothing         | :delivered         | 0
  leak_beyond_its_pulses   | :leaked            | 20_000_000_001
  alarm_neither_on_nor_off | :is_leaking        | 2
  alarm_that_never_came_on | :leaks             | 0
  no_room_for_an_alarm     | :leaks             | Int.max_value()
  loss_that_never_leaked   | :lost_since_sale   | 60_000_001
  no_room_for_a_fill       | :fills             | Int.max_value()
  interruption_of_no_fill  | :interrupted_fills | 1
  charge_for_no_fill       | :charged_ml        | 1
}

test "books that break a rule are refused" {
  var figures = leaking().figures()
  forgery = each(Forgery.all)
  figures[Int(forgery.field)] = forgery.figure
  expect restore(figures, usual) is none
}
