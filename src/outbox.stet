// The alerts that haven't been delivered or refused yet. Adding one never waits.
import json { Json }
import tasks

const max_undelivered = 100

pub const changed = tasks.Notify.new()

pub data Alert is Json { id: Int, text: Text }

pub shared port Alerts = Outbox { add, next_id, oldest, remove, undelivered, close, is_closed }

// With nowhere to send alerts, the outbox is closed from the start.
default Alerts = Outbox(is_open: false)

pub type Outbox { waiting: List<Alert> = [], last_id: Int = 0, is_open: Bool }
  // The alerts that wait are the newest ones, in order and with none missing.
  claim @waiting.size <= 100 and @waiting.size <= @last_id
  claim every place, alert in @waiting { alert.id == @last_id - @waiting.size + 1 + place }

pub fn Outbox.new(is_open: Bool) -> Outbox {
  claim result.last_id == 0 and result.is_open == is_open

  Outbox { is_open }
}

pub fn Outbox.add(edit self, take text: Text) {
  claim @is_open == old @is_open

  // It gets the next id, and only an alert that now has 100 newer ones is dropped.
  claim if @is_open {
    @last_id == old @last_id + 1
      and @waiting.size == min((old @waiting).size + 1, 100)
      and @waiting[@waiting.size - 1].text == old text
      and @waiting[..@waiting.size - 1] == (old @waiting).last_items(99)
  } else {
    identical(self, old self)
  }

  if not @is_open { return }
  if @waiting.size == max_undelivered { _ = @waiting.remove(0) }
  @last_id = @next_id()
  @waiting.push(Alert { id: @last_id, text })
  changed.wake_all()
}

pub fn Outbox.next_id(self) -> Int { @last_id + 1 }

pub fn Outbox.oldest(self) -> Alert? {
  claim (result is none) == @waiting.is_empty()
  claim if result is some(alert) {
    @waiting.has(alert) and every other in @waiting { alert.id <= other.id }
  }

  @waiting.first()
}

// The alert may have been dropped while it was being sent, and then no other takes its place.
pub fn Outbox.remove(edit self, id: Int) {
  claim @last_id == old @last_id and @is_open == old @is_open
  claim if (old @waiting).first()?.id == id {
    @waiting == (old @waiting)[1..]
  } else {
    @waiting == old @waiting
  }

  if @waiting.first()?.id == id { _ = @waiting.remove(0) }
}

pub fn Outbox.undelivered(self) -> Size { @waiting.size }

// The alerts that wait can still be delivered.
pub fn Outbox.close(edit self) {
  claim @waiting == old @waiting and @last_id == old @last_id and not @is_open

  @is_open = false
  changed.wake_all()
}

pub fn Outbox.is_closed(self) -> Bool { not @is_open }
