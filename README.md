# leakguard
Watches a home's flow meter and wet-floor sensors. A wet floor, or water that runs too long, starts
a warning. Unless you cancel it, leakguard tells the main valve to close, and keeps telling it until
a fresh reading shows no flow and the valve has accepted a request. Only then does it say `WATER OFF`.
`NO FLOW` means that it has the reading alone, so the valve may still be open. It never opens the valve.
If the meter goes `SILENT` between `NO FLOW` and `WATER OFF`, the shutoff is unconfirmed again.
Until `WATER OFF` or `reset`, it says `STILL TRYING` every two minutes, or every `--remind`.

Build it with `stet release -o out/leakguard`, and run it with your devices' addresses:

    out/leakguard --meter http://127.0.0.1:8080/meter --valve http://127.0.0.1:8080/valve \
      --floor kitchen http://127.0.0.1:8080/kitchen --floor cellar http://127.0.0.1:8080/cellar \
      --max-flow 45m --warning 2m

By default water may run for 30 minutes, a warning lasts for one, sensors are read every 2 s, a
device gets 2 s to answer, and the valve is asked again every 5 s. `--help` lists the options.

If something such as a water filter draws a little for hours, add `--trickle 0.3`, in liters per
minute. A reading of that or less doesn't count toward `--max-flow`, and the next one above it starts
the time from zero. It's 0 by default. **A leak that's no faster than `--trickle` gets no flow warning,**
so only a wet floor can catch it. A trickle doesn't end a warning that has begun, and during a shutoff
it's still flow: `WATER OFF` takes a reading of 0.

| While it runs, type | To |
|-|-|
| `cancel` | cancel the warnings that are counting down |
| `cancel 2` | with `--notify`, cancel just the warning that alert 2 announced |
| `snooze 2h` | postpone flow alarms. A wet floor still warns |
| `resume` | end a snooze early |
| `reset` | end a confirmed shutoff, before you open the valve by hand |
| `status` | see the warnings, the snooze, any silent sensors or undelivered alerts and, during a shutoff, the wet floors |

Ctrl-C, SIGTERM or SIGHUP stops it, and its last line says whether a shutoff is still unconfirmed.
It exits with 3 if one is, and otherwise with 0. A wrong command line gives 2. Lines that
can't be printed, as on a full disk, go to standard error. If you've redirected the output at a
terminal, the last line is shown there as well. For a log that has it too, use `| tee -i log`.

Ctrl-Z and Ctrl-D are ignored, and it says so. **It can still be frozen,** and a frozen guard guards
nothing: SIGSTOP does that, and so does `stty tostop` while it's in the background. Ctrl-Z can also
still freeze a `tee` that reads it, and you then see none of its lines.

Started with `&`, it guards in the background, and takes commands after `fg`. To keep it running after
you log out, use tmux, or `nohup` with other input: `mkfifo commands`, add `<> commands &` to the
line above, and later `echo cancel > commands`. With no input at all it still guards, but only your
phone can cancel.

## Your phone
**Alerts go out** with `--notify URL`. The first line, the last line, and any that begins `WARNING`,
`Canceled`, `The flow warning`, `SHUTTING OFF`, `STILL TRYING`, `NO FLOW`, `WATER OFF`, `WET`, `Reset`,
`SILENT` or `Readings from` is also sent there, as a POST:

    {"id":3,"text":"2027-01-06T08:51:26.826177Z SHUTTING OFF: wet floor at cellar, and nobody canceled."}

They go one at a time, in order. One that gets 400, 409, 413 or 422 is given up, with an `ALERT REFUSED`
line that's only printed, and the next goes at once. Any other that gets no 2xx within `--timeout` is
sent again after `--retry`, and the third failure in a row prints `ALERTS FAILING`. At most 100 wait.
Beyond that the oldest is dropped, which leaves a gap in the ids. After the last line they get one more
`--timeout` in all.

**Commands come in** with `--listen` and `--secret-file`, which need `--notify`. The secret is the
file's first line, of at least 16 characters. Guesses aren't slowed down, so make it a random one.

    (umask 077; head -c 18 /dev/urandom | base64 > secret)
    out/leakguard … --notify http://192.168.1.9/alerts --listen 192.168.1.5:8090 --secret-file secret

Each warning then ends with its id, as in ``From your phone, send `cancel 2`.`` From the phone, a
cancel needs that id. The other commands are as you'd type them, and you get the lines that answer.

    $ curl -H "Authorization: Bearer $(cat secret)" -d 'cancel 2' http://192.168.1.5:8090/command
    Canceled: cellar will warn again if it's still wet in 15m.

A wrong or missing secret gets 401, and another path or method 404. A bare `cancel` gets 400, and is
told to send `cancel ID`. A body that's no command or is over 4,096 bytes gets 400 and the help.
A secret or an address that can't be used gives exit 2.

**The limits:**
- Commands are plain HTTP, so whoever can see the traffic can see the secret. Use them on a home
  network or through a VPN, and never open the port to the internet.
- An alert can arrive twice, with the same id and text.
- Ids start over after a restart. So an id from before it can name a new warning: check the alert's time.

## Devices
| Device | Request | Answer |
|-|-|-|
| Meter | `GET` | `{"liters_per_minute": 7.5}`, measured now. Only 0 means no flow |
| Floor sensor | `GET` | `{"wet": false}` |
| Valve | `POST {"state":"closed"}` | Any 2xx, which is never taken to mean that it closed |

Each request has a connection of its own, and the sensors are asked in turn, spread evenly over each
`--poll`. So one hub can serve them and the valve, even if it answers 503 while it's busy.
**Its answers must take less than half of `--poll` divided by the number of sensors,** counting the meter
and every floor, on that hub or not. With two floors at the default 2 s, that's 333 ms. A slower hub
needs a longer `--poll`.

A sensor that misses three readings in a row is reported as `SILENT`, and again when it's back.
A floor that you canceled and that was last seen wet warns again after `--recheck`, even if it's silent.
[NOTES.md](NOTES.md) has the finer rules, and any open question.

## What's proved
These hold of the decisions in src/controller.stet, for every state, event and time. Their exact
wording is there and in src/promises.stet. Where a rule says that you're told something, what's proved
is the decision to tell you. Printing and sending it are only tested, and no countdown waits for them.
- A shutoff begins when a warning has run out, and never otherwise. It's announced once, with the
  sensor whose warning ran out first.
- A warning is announced and lasts its full time. Only a cancel, a shutoff or, for flow, a snooze
  ends it sooner. After a bare `cancel` gets "Canceled", it takes a whole new warning to shut the
  water off.
- A cancel of one warning ends it, if it's still counting down, and neither ends nor delays any other.
- Outside a shutoff, a wet reading starts a warning whatever the snooze, unless you canceled that
  floor's warning less than `--recheck` ago and it hasn't read dry since. That a cancel does keep a
  wet floor quiet for that long is only tested.
- Once `--recheck` has passed, a canceled floor whose latest reading was wet warns again with no need
  of a new reading, unless a shutoff has begun. Any other floor's warning takes a wet reading.
- During a shutoff, a wet reading is announced at once, and just once, unless that floor's previous
  reading was wet too. It starts no countdown, and changes neither the requests nor the confirmation.
- Outside a shutoff, water that has run too long starts a warning as soon as no snooze is in force.
  It's timed from a reading above `--trickle` until one that isn't, and a cancel of its warning only
  starts the time over.
- A reading of `--trickle` or less starts no flow warning, and none starts after it until there's a
  faster one.
- A shutoff is confirmed only after a reading of no flow that was asked for after the shutoff
  began. A later reading above 0, whatever `--trickle` is, makes it begin again with no new warning:
  you're told, and a request to close is due at once.
- A request to close falls due every `--retry`, until the shutoff is confirmed and the valve has
  accepted one. Only a `reset` ends them sooner, and that's refused while the shutoff is unconfirmed.
- `WATER OFF` is given once, when the shutoff is confirmed and the valve has accepted a request that
  was sent since it began, or began again. With the confirmation alone, `NO FLOW` is given once, and
  a `reset` tells you to check the valve.
- Neither is given from when the meter is reported as silent until its next reading. That report undoes
  a confirmation unless the water is off, and moves no request or reminder. Counting the misses that
  bring it is only tested.
- A reminder is given whenever another `--remind` has passed since the shutoff began, or began again.
  It gives that time, rounded down to a multiple of `--remind`. None is given once the water is off,
  or after a `reset`.
- Each notice of a warning, a cancel, a snooze, a shutoff or a reset is given once when it's true,
  and never otherwise.
- No decision crashes or hangs, given a floor that exists.

These hold of the code around them, in src/runner.stet, src/wording.stet, src/ending.stet and
src/main.stet.
- A meter reading is dated from before it was asked for, however late the answer comes.
- No reading is made up or changed, and a missed one counts only as time passing, or as the meter
  going silent. The valve counts as having accepted just when a request to it succeeded. The queue
  that carries these to the controller is only tested.
- Ctrl-Z is never taken for a stop. That it doesn't freeze the program is only tested.
- The words chosen for `status` and for the last line say that the water is off just when the shutoff
  is confirmed and the valve has accepted. With the confirmation alone, they say that the valve may
  still be open. That `status` shows those words is only tested.
- The last line says `STILL UNCONFIRMED` just when a shutoff is unconfirmed at the stop, and it says
  if a warning was running. The exit code chosen is 3 for an unconfirmed shutoff, and otherwise 0.
  That the program exits with that code is only tested.

These hold of the alerts and the phone, in src/outbox.stet, src/notifier.stet, src/warning_ids.stet,
src/phone.stet and src/secret.stet.
- Alerts are numbered in order. While the program runs, each waits unchanged until it's delivered or
  refused, or 100 newer ones wait.
- Only the oldest is sent, and it counts as delivered just when its request succeeded. It's given up
  just when it got 400, 409, 413 or 422. That the next then goes at once, that any other failure is
  tried again, and what the request holds, are only tested.
- `cancel ID` picks a sensor only if ID is the latest id recorded for it. That each warning records
  the id that you were shown is only tested.
- A caller is signed in only after a check against your secret has passed. That it checks what the
  caller sent, and that a command needs a sign-in, are only tested.
- The phone can give only `cancel ID`, `snooze`, `resume`, `reset` or `status`.

## What's only tested
- **Devices:** calling the right address, understanding its answer, giving up on a slow one, and
  sharing a busy hub.
- **Tasks:** that every reading reaches the controller and nothing else passes for one, that each
  decision starts from the one before, that the countdowns are looked at often and by the right
  clock, that the valve is asked just when a request falls due or a busy hub has turned one away, and
  that no device, input, alert address, caller or stuck output holds up the rest.
- **You:** reading options, commands and signals, reporting silent sensors, and putting the `status`
  together.
- **The phone:** which lines are alerts and which are answers, the reports of failing or refused
  alerts, their last `--timeout`, reading the secret, and each refusal's status and words.
- **Output:** the words and order of notices, and printing any line, even the last.

src/main.tests runs the whole program against a fake house, with slow devices, races and network
faults. test/run.py runs it with real sockets, signals, job control, stuck or broken output and
floods of input. test/keys.py presses Ctrl-Z and Ctrl-D at a real terminal, and test/answers.py sends
answers that stall or are damaged. test/phone.py sends odd requests, idle callers and floods of calls.
test/readers.py stops it while a pipe, a terminal or a socket has taken only part of its output.

That a reading or a notice names a floor that exists is checked at run time.
