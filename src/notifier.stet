// The task that sends alerts. It shares only the outbox with the others, so none waits for it.
import json
import tasks
import ./devices { Device, Fault }
import ./outbox { Alert, Alerts, changed }
import ./output { say }

const failures_until_reported = 3

pub data Notifier { address: Device, retry: Duration, timeout: Duration }

// A refusal is of the alert itself, so another try would only get the same status.
type Fate = delivered | refused(status: u16)

// Returns once the outbox is closed and empty, or has been closed for `timeout`.
pub fn Notifier.run(self) {
  tasks.cancel_when(
    () => @deliver_each(),
    () => {
      _ = changed.wait_until(forever, () => Alerts.is_closed())
      _ = tasks.sleep(@timeout)
    },
  )
}

fn Notifier.deliver_each(self) {
  // Only the oldest alert is ever sent.
  claim before Notifier.deliver(_, alert) { last Alerts.oldest returned oldest and oldest == alert }

  var failures = 0
  while next_alert() is some(alert) {
    was_closed = Alerts.is_closed()
    fate = @deliver(alert) catch fault {
      failures += 1
      if failures == failures_until_reported { report("ALERTS FAILING: {fault.describe()}.") }

      // A stop cuts this short once, as it could otherwise use up all the time that's left.
      _ = changed.wait_until(@retry, () => Alerts.is_closed() != was_closed)
      continue
    }

    match fate {
      :refused(status) =>
        report("ALERT REFUSED: alert {alert.id} got status {status}, and won't be sent again.")
      :delivered => {
        if failures >= failures_until_reported { report("Alerts are getting through again.") }
        failures = 0
      }
    }
  }
}

// Waits for an alert. Returns none if there never will be one, or the time is up.
fn next_alert() -> Alert? {
  _ = changed.wait_until(forever, () => Alerts.undelivered() > 0 or Alerts.is_closed())
  if tasks.is_canceled() { none } else { Alerts.oldest() }
}

// Fails if the alert has to be tried again.
fn Notifier.deliver(self, alert: Alert) -> Fate {
  // An alert stops waiting just when its own request succeeded, or was refused.
  claim before Alerts.remove(id) { id == alert.id and Device.post called }
  claim succeeds == (Alerts.remove called)
  claim (succeeds and result is :delivered) == (Device.post returned _)
  claim (succeeds and result is :refused(_))
    == (Device.post failed Fault.status(400 | 409 | 413 | 422))

  @address.post(json.encode(alert)) catch fault {
    :status(code) = fault else fail fault
    if code is not 400 | 409 | 413 | 422 { fail fault }
    Alerts.remove(alert.id)
    return :refused(code)
  }

  Alerts.remove(alert.id)
  :delivered
}

// The outbox closes with the last line, which has to stay last.
fn report(message: Str) {
  claim before output.say(_) { Alerts.is_closed returned false }
  claim output.say_and_alert never called

  if not Alerts.is_closed() { say(message) }
}
