# Notes

## Open questions
None.

## What must always hold
1. My water is never shut off without a full warning that I could have canceled.
2. If I don't cancel a warning, the valve is told to close.
3. A wet floor warns me at once, even during a snooze. If I cancel that, it warns again after
   `--recheck` so long as its latest reading was wet, even if its sensor has gone silent.
4. Water that stays above `--trickle` for too long warns me, and a snooze only postpones that. A
   trickle, which is a reading above 0 and no more than `--trickle`, never starts a flow warning.
5. I'm told "WATER OFF" or "the water is off" only when a fresh reading has shown no flow and the
   valve has accepted a request. Until then the controller keeps trying, whatever the valve says.
   `WATER OFF` is never announced while the meter is `SILENT`.
6. Nothing holds up a warning, the valve, another sensor or a stop: not a device that hangs, a flood
   of input, a screen that nobody reads, a dead alert address or any caller.
7. When I stop the controller, it tells me truthfully whether a shutoff is unconfirmed, and its exit
   code tells me only that.
8. Neither Ctrl-Z nor Ctrl-D stops the guarding, or takes away my chance to cancel. The exception is
   that Ctrl-Z can freeze a `tee` that reads the output, and I then see no warning on the screen.
9. A floor that goes from dry to wet during a shutoff is announced at once, and just once.
10. Alerts reach me in order, and each is tried until it's delivered or refused, 100 newer ones are
    waiting, or the program stops. One that's refused never holds back the rest.
11. Nobody without my secret can give a command, and a cancel from my phone ends only the warning
    that it names. The secret is never printed or sent.
12. A busy hub that's within README.md's limit has every sensor read, and its valve reached.

## Other rules
### Warnings, cancels and snoozes
- A warning doesn't end when the floor dries, or the water stops.
- A cancel or a snooze that comes just as the countdown runs out is too late.
- A cancel excuses only the floors whose warnings it ends, and a dry reading after it ends the excuse.
  A floor that read dry before its cancel stays quiet until it reads wet. A shutoff ends every excuse,
  so after `reset` only a wet reading warns.
- Water that's still running after a cancel gets a whole new `--max-flow`, counted from the cancel.
- If the meter goes silent while water runs, the warning still comes, and comes again after each
  cancel. Otherwise its silence starts no warning.
- A snooze withdraws a flow warning that has begun. If the water has run too long when the snooze
  ends, a whole new countdown starts then. Snoozed time counts as running.
- A new snooze replaces the one before it, even if it's shorter.
- Changing the machine's date moves no countdown. Time that the machine spends asleep isn't counted.

### Shutoffs
- A confirmed shutoff stays in force until `reset`, unless flow or the meter's silence undoes it, as
  README.md says. When silence undoes `NO FLOW`, only `SILENT` is said, and an acceptance meanwhile
  counts. The next reading of 0 gives `WATER OFF`, or `NO FLOW` again. One above 0 gives no line.
- During a shutoff no warnings start, and `cancel` and `snooze` get `Too late`. `resume` still works.
- A request to the valve that's under way at a `reset` may still close it.
- If several multiples of `--remind` pass between two looks at the clock, as when it's frozen or
  `--remind` is under 250 ms, only the latest is said.

### Devices
- The floors take their turns in command-line order, the first at once, and the meter comes last,
  evenly spread over `--poll`. A sensor whose answer outlasts its next turn is asked as soon as that
  ends, and then keeps its old turns.
- The valve waits for no turn. If its request meets a reading, and one of them gets 503 while the other
  is served, that one is sent once more, and the first 503 is neither printed nor a miss. Finding that out
  takes half a turn at most, and a new request to the valve waits as long for such a reading. Either
  leaves a gap of up to 10 ms after the other's answer.
- A late, failed or garbled answer is a miss. One that isn't whole within `--timeout` "took too long",
  however much of it came.

### Input and output
- During a shutoff, `status` lists each floor whose latest reading is wet, in command-line order,
  straight after its first part. It says `water running for` only while water is being timed.
- A line of input over 4,096 bytes, counting its line end, is no command, and gets the help.
- Ctrl-D keeps what's been typed of a line, and only Enter ends it. The first one after some text
  gets no answer. The commands end, with one line, when a pipe or a file does, or the terminal goes.
- At Ctrl-Z the terminal throws away what hasn't been read: a half-typed line, or one that was
  entered in the last 50 ms. It can be typed again.
- A reader of the output that falls 1,000 lines behind loses the oldest, and is told how many. After
  a stop, the last lines wait 2 s for it, however much it takes, so its text can end mid-line.

### Stopping
- A stop doesn't wait for commands that are still unread, and one from the phone then gets 503 or no
  answer. Ctrl-Z is then ignored with no line, since "still watching" would be untrue.
- A stop lets a request to the valve finish, which can take `--timeout`, and a second Ctrl-C doesn't
  hurry it. The last line comes after that, but is about the moment of the stop. So it can say that
  the valve may still be open just after the valve is said to have accepted.
- The last line cuts short one wait for an alert's `--retry`, so that the last `--timeout` isn't spent
  waiting. After that line, nothing is said about whether alerts get through or are refused.

### The phone
- An alert's `--retry` is counted from its failure. Failures in a row are counted across alerts, and
  a refused alert neither adds to them nor ends them.
- The alert that's being sent is among the undelivered, so it can be dropped and still arrive. A
  refused one isn't among them.
- Without `--notify` there are no ids, so `cancel ID` gets the help. An id that's not a running
  warning's cancels nothing, even if that sensor has warned again.
- A `WARNING`, a `SHUTTING OFF` or a reminder is never part of the phone's answer, even the warning
  that a `resume` lets begin. It comes as an alert.
- A phone's command may have blanks and a line end around it. An empty body, or two lines, gets 400.
  A call that gets 400, even a bare `cancel`, changes and prints nothing.
- What can't be read as HTTP gets 401, and so does a web page's request from another site with a
  cookie, even with the secret.
- At most 100 callers are connected at once, so that the devices always have sockets. Beyond that, an
  idle or slow one is closed to make room.
- A secret is unusable if it isn't UTF-8, has a control character in it, or its line is over 16 KiB.
  It's read once, at the start.
