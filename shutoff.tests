const settings = Config { racing_period: 3_000, coasting_pulses: 0, closing_micros: 1_000_000 }
const pulse = 2_000_000
const long_open = 60_000_000

// Closes on a flow of a pulse every 10 ms, which then goes on for `pulses` more.
fn Shutoff.close(edit self, pulses: Int, open_micros: Int = long_open, is_disturbed: Bool = false) {
  @observe(10_000, pulse, 0)
  @begin_trial(pulse, open_micros, 0)
  for n in 1..=pulses { @observe(10_000, pulse, n * 10_000) }
  if is_disturbed { @drop_trial() }
  @advance(settings.closing_micros, settings)
}

// Its lag is 320 ms, and its lead is an eighth less.
fn taught_once() -> Shutoff {
  var shutoff = Shutoff()
  shutoff.close(32)
  shutoff
}

test "nothing is predicted before the first closing" {
  var shutoff = Shutoff()
  shutoff.observe(10_000, pulse, 0)
  expect not shutoff.will_deliver(1, pulse, long_open)
}

test "the prediction follows the flow" {
  var shutoff = taught_once()
  expect shutoff.lead == 280_000

  (period, pulses) = each((10_000, 28), (4_000, 70), (70_000, 4))
  shutoff.observe(period, pulse, 0)
  expect shutoff.will_deliver(pulses * pulse, pulse, long_open)
  expect not shutoff.will_deliver(pulses * pulse + 1, pulse, long_open)
}

test "less is expected of a valve that has only just opened" {
  expect taught_once().will_deliver(5 * pulse, pulse, 100_000)
  expect not taught_once().will_deliver(5 * pulse + 1, pulse, 100_000)
}

test "the lead comes close to a steady valve's lag, and follows it as it changes" {
  var shutoff = taught_once()
  pulses = each(10, 32, 80)
  for _ in 0..40 { shutoff.close(pulses) }
  expect 0 <= pulses * 10_000 - shutoff.lead < 1_000
}

test "an erratic valve is closed in time for its quickest closings" {
  var shutoff = Shutoff()
  for n in 0..40 {
    shutoff.close(if n % 2 == 0 { 30 } else { 40 })
  }

  expect 200_000 < shutoff.lead <= 300_000
}

test "a jam, a brief opening and a disturbed closing teach nothing" {
  var shutoff = taught_once()
  shutoff.close(99)
  shutoff.close(5, open_micros: 200_000)
  shutoff.close(5, is_disturbed: true)
  expect shutoff.lead == 280_000
}

test "a surge that makes the lag seem longer than a closing can be teaches nothing" {
  var shutoff = taught_once()
  shutoff.begin_trial(pulse, long_open, 0)
  for n in 1..=101 { shutoff.observe(4_000, pulse, n * 4_000) }
  shutoff.advance(settings.closing_micros, settings)
  expect shutoff.lead == 280_000
}

test "a restored shutoff goes on learning as the saved one does" {
  var saved = each(Shutoff(), taught_once())
  var restored = restore(saved.figures()) else panic("its figures were refused")
  expect restored.lead == saved.lead

  saved.close(40)
  restored.close(40)
  expect restored == saved
}

test "a closing that was being measured when it was saved teaches nothing" {
  var saved = taught_once()
  saved.begin_trial(pulse, long_open, 0)
  var restored = restore(saved.figures()) else panic("its figures were refused")
  saved.advance(settings.closing_micros, settings)
  restored.advance(settings.closing_micros, settings)
  expect restored.lead == 280_000 and saved.lead < 280_000
}

test "figures that no shutoff gives are refused" {
  expect restore([2, 0, 0]) is none and restore([0, 1, 0]) is none
  expect restore([1, 1 << 32, 0]) is none and restore([1, 0, 1 << 32]) is none
}
