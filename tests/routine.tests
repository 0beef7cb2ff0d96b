// A simulated kiosk that follows README.md's routine for saving. Keep the two alike.
import fairmeasure { Dispenser, Order, Receipt }
import ../simulation { Kiosk, experienced }

// Its `start`, `change_order` and `cancel` return as soon as the routine lets money change hands.
type Stall { kiosk: Kiosk, driver: Dispenser, slots: [List<u8>; 2] = [[], []], elapsed_ms: Int = 0 }

// It has just started a 10-liter fill, at 15 liters a minute.
fn Stall.start() -> Stall {
  var kiosk = Kiosk(:water(15.0))
  var driver = experienced(edit kiosk)
  _ = driver.start(10_000, kiosk.now)
  var stall = Stall { kiosk, driver }
  stall.save()
  stall
}

fn Stall.save(edit self) {
  record = @driver.save()
  @slots[Int(record.slot)] = record.bytes
}

fn Stall.run(edit self, duration_ms: Int) {
  for _ in 0..duration_ms {
    @kiosk.run(edit @driver, 1ms)
    @elapsed_ms += 1
    if @elapsed_ms % 1_000 == 0 { @save() }
  }
}

fn Stall.change_order(edit self, ordered_ml: Order) {
  _ = @driver.change_order(ordered_ml, @kiosk.now)
  @save()
}

fn Stall.cancel(edit self) {
  _ = @driver.cancel(@kiosk.now)
  @save()
}

fn Stall.cut_power(edit self) {
  @kiosk.cut_power(30s)
  @driver = Dispenser.restore(simulation.config, @slots[0], @slots[1])
}

test "a cut just after a cancel doesn't undo it" {
  var stall = Stall.start()
  stall.run(20_500)
  stall.cancel()
  counted_ml = stall.driver.sale?.delivered_ml()
  stall.run(100)
  stall.cut_power()

  expect stall.driver.sale?.phase == :finished
  expect stall.driver.resume(stall.kiosk.now) fails :not_paused
  receipt = stall.driver.collect() else panic("the fill didn't finish")
  expect receipt.interruption == :canceled and counted_ml == receipt.charged_ml
}

test "a cut just after a larger order is paid for doesn't undo it" {
  var stall = Stall.start()
  stall.run(20_500)
  stall.change_order(20_000)
  stall.cut_power()
  expect stall.driver.sale?.phase == :paused(:power_cut) and stall.driver.sale?.ordered_ml == 20_000
}

test "a cut just after a smaller order is refunded doesn't undo it" {
  var stall = Stall.start()
  stall.change_order(1)
  stall.cut_power()
  expect stall.driver.sale?.ordered_ml == 1
}

type WaitMs = Int where 0 <= it <= 5_000
type SomeOrder = Int where 1 <= it <= 20_000
type Step = wait(WaitMs) | change_order(SomeOrder) | cancel | pause | resume | cut
type Steps = List<Step> where it.size <= 64

test "whenever the power fails, the fill stays as it was when money changed hands" (steps: Steps) {
  set_time_limit(120s)
  var stall = Stall.start(), paid_ml = 10_000, is_canceled = false
  for step in steps + [Step.cut] {
    match step {
      :wait(duration_ms) => stall.run(duration_ms)
      :change_order(ml) => {
        stall.change_order(ml) catch _ { continue }
        paid_ml = ml
      }
      :cancel => {
        stall.cancel()
        is_canceled = true
      }
      :pause => _ = stall.driver.pause(stall.kiosk.now)
      :resume => _ = stall.driver.resume(stall.kiosk.now) catch _ { continue }
      :cut => stall.cut_power()
    }

    fill = stall.driver.sale else panic("the fill was lost")
    expect fill.ordered_ml == paid_ml
    if fill.poured < fill.target { expect (fill.interruption == :canceled) == is_canceled }
  }
}
