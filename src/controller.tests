import ./times { at }

const policy = Policy {
  max_flow: 30m,
  trickle: 0.0,
  warning: 1m,
  recheck: 15m,
  retry: 5s,
  remind: 2m,
}

const kitchen: Sensor = :floor(0)
const cellar: Sensor = :floor(1)
const kitchen_wet: Event = :floor_read(0, true)
const kitchen_dry: Event = :floor_read(0, false)
const cellar_wet: Event = :floor_read(1, true)

fn home() -> Controller { Controller(policy, 2) }

fn says(notices: List<Notice>) -> Outcome { Outcome { closes_valve: false, notices } }

fn closes(notices: List<Notice>) -> Outcome { Outcome { closes_valve: true, notices } }

fn Controller.meter(edit self, rate: Rate, time: Duration) -> Outcome {
  @step(:meter_read(rate, at(time)), at(time))
}

// Its shutoff began at one minute.
fn shutting_off() -> Controller {
  var controller = home()
  _ = controller.step(kitchen_wet, at(0s))
  _ = controller.step(:tick, at(1m))
  controller
}

// Its water has run since the start, and its warning began at 31 minutes.
fn running_too_long() -> Controller {
  var controller = home()
  _ = controller.meter(8.0, 0s)
  _ = controller.meter(8.0, 31m)
  controller
}

// ## Wet floors

test "a wet floor gets one full countdown, whether or not it dries" {
  var controller = home()
  expect controller.step(kitchen_wet, at(0s)) == says([:warning(kitchen)])
  expect controller.step(each(kitchen_wet, kitchen_dry), at(1m - 1us)) == says([])
  expect controller.step(:tick, at(1m)) == closes([:shutting_off(kitchen)])
}

test "a second wet floor has its own warning, and doesn't put off the first" {
  var controller = home()
  _ = controller.step(cellar_wet, at(0s))
  expect controller.step(kitchen_wet, at(50s)) == says([:warning(kitchen)])
  expect controller.step(:tick, at(1m)) == closes([:shutting_off(cellar)])
}

test "of warnings that run out between two ticks, the shutoff names the first" {
  var controller = home()
  _ = controller.meter(8.0, 0s)
  _ = controller.step(cellar_wet, at(30m - 5ms))
  _ = controller.step(kitchen_wet, at(30m))
  if each(false, true) {
    expect controller.step(:tick, at(30m + 5ms)) == says([:warning(:meter)])
  }

  expect controller.step(:tick, at(31m + 100ms)) == closes([:shutting_off(cellar)])
}

test "a cancel excuses the floors that warned, for a while, and no others" {
  var controller = home()
  _ = controller.step(kitchen_wet, at(0s))
  expect controller.step(:cancel, at(10s)) == says([:canceled(kitchen)])
  expect controller.step(cellar_wet, at(11s)) == says([:warning(cellar)])
  expect controller.step(:cancel, at(12s)) == says([:canceled(cellar)])
  expect controller.step(kitchen_wet, at(15m + 9s)) == says([])
  expect controller.step(kitchen_wet, at(15m + 10s)) == says([:warning(kitchen)])
}

test "an excused floor that dries and gets wet again warns at once" {
  var controller = home()
  for event in [kitchen_wet, :cancel, kitchen_dry] { _ = controller.step(event, at(0s)) }
  expect controller.step(kitchen_wet, at(1s)) == says([:warning(kitchen)])
}

test "with no new reading, a canceled floor warns again just if it was last seen wet" {
  var controller = home()
  (events, warns): (List<Event>, Bool) = each(
    ([:cancel], true),
    ([:cancel, kitchen_dry], false),
    ([kitchen_dry, :cancel], false),
    ([kitchen_dry, :cancel, kitchen_wet], true),
  )
  _ = controller.step(kitchen_wet, at(0s))
  for event in events { _ = controller.step(event, at(0s)) }
  expect controller.step(:tick, at(15m - 1us)) == says([])
  expect controller.step(:tick, at(15m + 1us)) == says(if warns { [:warning(kitchen)] } else { [] })
}

test "at the very moment that an excuse ends, it takes a new wet reading to warn" {
  var controller = home()
  for event in [kitchen_wet, :cancel] { _ = controller.step(event, at(0s)) }
  expect controller.step(:tick, at(15m)) == says([])
  expect controller.step(kitchen_wet, at(15m)) == says([:warning(kitchen)])
}

test "of floors that warn again together, the one that was just read is told first" {
  var controller = home()
  for event in [kitchen_wet, cellar_wet, :cancel] { _ = controller.step(event, at(0s)) }
  expect controller.step(cellar_wet, at(16m)) == says([:warning(cellar), :warning(kitchen)])
}

test "floors that warn again just as a cancel comes are told last, and their warnings stand" {
  var controller = home()
  for event in [cellar_wet, kitchen_wet, :cancel] { _ = controller.step(event, at(0s)) }
  expect controller.step(:cancel, at(16m))
    == says([:nothing_to_cancel, :warning(kitchen), :warning(cellar)])
  expect controller.step(:tick, at(17m - 1us)) == says([])
  expect controller.step(:tick, at(17m)) == closes([:shutting_off(kitchen)])
}

test "a cancel can't be given in advance" {
  var controller = home()
  expect controller.step(:cancel, at(0s)) == says([:nothing_to_cancel])
  expect controller.step(kitchen_wet, at(0s)) == says([:warning(kitchen)])
}

test "a cancel just as the countdown ends is too late" {
  var controller = home()
  _ = controller.step(kitchen_wet, at(0s))
  expect controller.step(:cancel, at(1m)) == closes([:shutting_off(kitchen), :too_late])
}

test "a cancel that names a floor excuses just that one" {
  var controller = home()
  for event in [kitchen_wet, cellar_wet] { _ = controller.step(event, at(0s)) }
  expect controller.step(:cancel_only(kitchen), at(10s)) == says([:canceled(kitchen)])
  expect controller.step(kitchen_wet, at(11s)) == says([])

  named: Sensor? = each(some(kitchen), some(:meter), some(:floor(2)), none)
  expect controller.step(:cancel_only(named), at(12s)) == says([:no_such_warning])
  expect controller.step(:cancel_only(each(some(cellar), none)), at(1m))
    == closes([:shutting_off(cellar), :too_late])
}

// ## Running water

test "water may run for just as long as the owner allows" {
  var controller = home()
  _ = controller.meter(8.0, 0s)
  expect controller.meter(8.0, 30m) == says([])
  expect controller.meter(8.0, 30m + 1us) == says([:warning(:meter)])
  expect controller.meter(each(8.0, 0.0), 31m) == says([])
  expect controller.step(:tick, at(31m + 1us)) == closes([:shutting_off(:meter)])
}

test "any rate above zero is flow" {
  var controller = home()
  _ = controller.meter(each(12.0, 0.001), 0s)
  expect controller.step(:tick, at(31m)) == says([:warning(:meter)])
}

test "a break in the flow starts its time again" {
  var controller = home()
  _ = controller.meter(8.0, 0s)
  _ = controller.meter(0.0, 29m)
  _ = controller.meter(8.0, 30m)
  expect controller.meter(8.0, 60m) == says([])
}

test "a meter that goes silent while water runs still leads to a warning" {
  var controller = home()
  _ = controller.meter(8.0, 0s)
  expect controller.step(:tick, at(31m)) == says([:warning(:meter)])
}

test "canceling a flow warning gives the water a whole new allowance" {
  var controller = running_too_long()
  expect controller.step(:cancel, at(31m)) == says([:canceled(:meter)])
  _ = controller.meter(8.0, 32m)
  expect controller.meter(8.0, 61m) == says([])
  expect controller.meter(8.0, 61m + 1us) == says([:warning(:meter)])
}

test "a cancel that names the flow gives it a new allowance, and leaves a floor's warning" {
  var controller = running_too_long()
  _ = controller.step(kitchen_wet, at(31m))
  expect controller.step(:cancel_only(:meter), at(31m)) == says([:canceled(:meter)])
  expect controller.warnings() == [(kitchen, at(32m))]
  expect controller.step(:cancel_only(kitchen), at(31m + 1s)) == says([:canceled(kitchen)])
  expect controller.step(kitchen_dry, at(32m)) == says([])
  expect controller.meter(8.0, 61m) == says([])
  expect controller.meter(8.0, 61m + 1us) == says([:warning(:meter)])
}

test "a cancel doesn't start timing water that has stopped" {
  var controller = running_too_long()
  _ = controller.meter(0.0, 31m)
  expect controller.step(:cancel, at(31m)) == says([:canceled(:meter)])
  expect controller.step(:tick, at(2h)) == says([])
}

test "a flow warning that begins just as a floor's is canceled is told last, and stands" {
  var controller = home()
  _ = controller.meter(8.0, 0s)
  _ = controller.step(kitchen_wet, at(30m))
  expect controller.step(:cancel, at(30m + 1us)) == says([:canceled(kitchen), :warning(:meter)])
  expect controller.step(:tick, at(31m)) == says([])
  expect controller.step(:tick, at(31m + 1us)) == closes([:shutting_off(:meter)])
}

test "canceling a floor's warning gives the water no more time" {
  var controller = home()
  _ = controller.meter(8.0, 0s)
  for event in [kitchen_wet, :cancel] { _ = controller.step(event, at(29m)) }
  expect controller.meter(8.0, 31m) == says([:warning(:meter)])
}

// ## Trickles

fn home_with_filter() -> Controller { Controller(Policy { ..policy, trickle: 0.3 }, 2) }

test "a trickle is never timed, and anything faster is" {
  var controller = home_with_filter()
  rate: Rate = each(0.001, 0.3)
  for hours in 0..48 { expect controller.meter(rate, 1h * hours) == says([]) }
  _ = controller.meter(0.3000001, 48h)
  expect controller.step(:tick, at(48h + 30m)) == says([])
  expect controller.step(:tick, at(48h + 30m + 1us)) == says([:warning(:meter)])
}

test "a trickle that's read just as the time is up starts no warning, nor does silence after it" {
  var controller = home_with_filter()
  _ = controller.meter(8.0, 0s)
  expect controller.meter(0.2, 30m + 1us) == says([])
  expect controller.step(:tick, at(2h)) == says([])
}

test "a warning that outlives its flow can be canceled or snoozed, and the trickle brings no other" {
  var controller = home_with_filter()
  for time in [0s, 31m] { _ = controller.meter(8.0, time) }
  expect controller.meter(0.2, 31m + 1s) == says([])

  (event, notices): (Event, List<Notice>) = each(
    (:cancel, [:canceled(:meter)]),
    (:cancel_only(:meter), [:canceled(:meter)]),
    (:snooze(5m), [:snoozed(5m), :warning_postponed]),
  )
  expect controller.step(event, at(31m + 2s)) == says(notices)
  expect controller.step(:tick, at(2h)) == says([])
}

// ## Snoozes

test "a snooze postpones a flow warning until it ends" {
  var controller = running_too_long()
  expect controller.step(:snooze(2h), at(31m)) == says([:snoozed(2h), :warning_postponed])
  expect controller.meter(8.0, 151m - 1us) == says([])
  expect controller.step(:tick, at(151m)) == says([:warning(:meter)])
  expect controller.step(:tick, at(152m)) == closes([:shutting_off(:meter)])
}

test "water that stops during a snooze raises no warning" {
  var controller = running_too_long()
  _ = controller.step(:snooze(2h), at(31m))
  _ = controller.meter(0.0, 1h)
  expect controller.step(:tick, at(3h)) == says([])
}

test "a snooze can be ended early" {
  var controller = running_too_long()
  _ = controller.step(:snooze(forever), at(31m))
  expect controller.step(:resume, at(40m)) == says([:snooze_ended, :warning(:meter)])
  expect controller.step(:resume, at(40m)) == says([:not_snoozed])
}

test "a snooze neither delays nor ends a wet floor's warning, nor stops a shutoff" {
  var controller = home()
  _ = controller.step(:snooze(2h), at(0s))
  expect controller.step(kitchen_wet, at(0s)) == says([:warning(kitchen)])
  expect controller.step(:snooze(2h), at(30s)) == says([:snoozed(2h)])
  expect controller.step(:tick, at(1m)) == closes([:shutting_off(kitchen)])
  expect controller.step(:snooze(2h), at(65s)) == closes([:too_late])
}

// ## The shutoff

test "the valve's word doesn't end the retries, and a fresh reading does" {
  var controller = shutting_off()
  expect controller.step(:valve_accepted(at(1m)), at(61s)) == says([])
  expect controller.step(:meter_read(0.0, at(59s)), at(65s)) == closes([])
  expect controller.meter(0.0, 66s) == says([:water_off])
  expect controller.step(:tick, at(1h)) == says([])
}

test "flow after a confirmed shutoff closes the valve with no new warning" {
  var controller = shutting_off()
  _ = controller.meter(0.0, 61s)
  expect controller.meter(8.0, 62s) == closes([:flowing_again])
}

test "an acceptance that's left over from before the water flowed again doesn't call it off" {
  var controller = shutting_off()
  expect controller.meter(0.0, 61s) == says([:no_flow])
  _ = controller.meter(8.0, 62s)
  expect controller.meter(0.0, 63s) == says([:no_flow])
  expect controller.step(:valve_accepted(at(1m)), at(64s)) == says([])
  expect controller.step(:valve_accepted(at(62s)), at(65s)) == says([:water_off])
}

test "a silent meter undoes NO FLOW, and the requests and reminders keep their times" {
  var controller = shutting_off()
  expect controller.meter(0.0, 61s) == says([:no_flow])
  expect controller.step(:meter_silent, at(62s)) == says([])
  expect controller.step(:valve_accepted(at(1m)), at(63s)) == says([])
  expect controller.step(each(:tick, :meter_read(30.0, at(64s))), at(64s)) == says([])
  expect controller.step(:tick, at(65s)) == closes([])
  expect controller.step(:tick, at(3m)) == closes([:still_trying(2m)])
  expect controller.meter(0.0, 4m) == says([:water_off])
}

test "a floor's first reading is announced if it's wet, even just as the shutoff begins" {
  var controller = home()
  _ = controller.step(kitchen_wet, at(0s))
  expect controller.step(cellar_wet, at(1m))
    == closes([:shutting_off(kitchen), :wet_during_shutoff(1)])
  expect controller.step(each(kitchen_wet, cellar_wet), at(61s)) == says([])
  expect controller.warnings().is_empty()
}

test "a floor whose warning was canceled is announced during a shutoff only once it has dried" {
  var controller = home()
  for event in [kitchen_wet, :cancel, cellar_wet] { _ = controller.step(event, at(0s)) }
  _ = controller.step(:tick, at(1m))
  for event in [kitchen_wet, kitchen_dry] { expect controller.step(event, at(61s)) == says([]) }
  expect controller.step(kitchen_wet, at(62s)) == says([:wet_during_shutoff(0)])
}

test "only a confirmed shutoff can be reset, and then the floors are watched again" {
  var controller = shutting_off()
  is_accepted = each(true, false)
  if is_accepted { _ = controller.step(:valve_accepted(at(1m)), at(1m)) }
  expect controller.step(:reset, at(61s)) == says([:not_off_yet])
  _ = controller.meter(0.0, 62s)
  expect controller.step(:reset, at(63s))
    == says([if is_accepted { :was_reset } else { :was_reset_at_no_flow }])
  expect controller.step(:reset, at(64s)) == says([:nothing_to_reset])
  expect controller.step(kitchen_wet, at(65s)) == says([:warning(kitchen)])
}

// ## Reminders

test "a reminder comes at each multiple, even with no flow, until the water is off or a reset" {
  var controller = shutting_off()
  expect controller.step(:tick, at(3m - 1us)) == closes([])
  expect controller.step(:tick, at(3m)) == says([:still_trying(2m)])
  expect controller.meter(0.0, 3m) == says([:no_flow])
  expect controller.step(:tick, at(5m + 200ms)) == closes([:still_trying(4m)])
  expect controller.step(:tick, at(7m)) == closes([:still_trying(6m)])

  (event, notice): (Event, Notice) =
    each((:valve_accepted(at(7m)), :water_off), (:reset, :was_reset_at_no_flow))
  expect controller.step(event, at(9m)) == says([notice])
  expect controller.step(:tick, at(1h)) == says([])
}

test "water that flows again starts the reminders over" {
  var controller = shutting_off()
  expect controller.meter(0.0, 5m) == closes([:no_flow, :still_trying(4m)])
  expect controller.meter(8.0, 8m) == closes([:flowing_again])
  expect controller.step(:tick, at(10m - 1us)) == closes([])
  expect controller.step(:tick, at(10m)) == says([:still_trying(2m)])
}

test "a guard that was frozen gives only the latest reminder" {
  var controller = shutting_off()
  expect controller.step(:tick, at(62m)) == closes([:still_trying(1h)])
  expect controller.step(:tick, at(62m)) == says([])
  expect controller.step(:tick, at(63m)) == closes([:still_trying(62m)])
}

// ## Notices

test "what happens in the house is an alert, and a mere answer isn't" {
  sensor: Sensor = each(:meter, :floor(1))
  alerts: List<Notice> = [
    :warning(sensor),
    :canceled(sensor),
    :warning_postponed,
    :shutting_off(sensor),
    :still_trying(2m),
    :wet_during_shutoff(1),
    :no_flow,
    :water_off,
    :flowing_again,
    :was_reset,
    :was_reset_at_no_flow,
  ]
  others: List<Notice> = [
    :nothing_to_cancel,
    :no_such_warning,
    :snoozed(2h),
    :snooze_ended,
    :not_snoozed,
    :too_late,
    :nothing_to_reset,
    :not_off_yet,
  ]

  expect alerts.all(notice => notice.is_alert())
  expect not others.any(notice => notice.is_alert())
}
