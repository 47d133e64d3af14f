// Starts the tasks. One owns the Controller and waits only for its inbox. Each sensor and each
// request to the valve has another, so that none of them can delay the rest.
import queue
import sockets
import tasks
import ./control_loop { control }
import ./controller { Controller }
import ./home { Home }
import ./hub { Lanes, Traffic }
import ./inputs { Inbox, Input, inbox }
import ./owner
import ./sensors
import ./valve { ask_valve }

// Guards the home until a signal arrives, and returns the state that it was left in.
pub fn run(home: Home, signals: sockets.SignalQueue) -> Controller {
  claim any control(_, _) returned state { result == state }

  with Inbox = queue.Queue<Input>.new(64), Traffic = Lanes() {
    queue.Queue<MonotonicTime>.new(1).with_handle(requests => {
      (state, _) = tasks.all(
        () => {
          last = tasks.cancel_when(
            () => control(home, now => { _ = queue.put(requests, now) }),
            () => listen(home, signals),
          )

          // A request to the valve isn't canceled by a stop, and keeps its own time limit.
          queue.close(requests)
          queue.close(inbox)
          last
        },
        () => tasks.workers(
          max_tasks: tasks.unlimited,
          () => queue.pop(requests),
          sent_at => ask_valve(home, sent_at),
        ),
      )
      state
    })
  }
}

fn listen(home: Home, signals: sockets.SignalQueue) {
  _ = tasks.all(
    () => sensors.poll_all(home),
    () => owner.hear_keyboard(home),
    owner.hear_phone,
    () => owner.hear_signals(signals),
  )
}
