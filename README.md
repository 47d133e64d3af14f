# leakguard
leakguard guards a home against burst pipes. You leave it running, and it watches a flow meter on the
water main and any number of wet-floor sensors. If a floor gets wet, or water runs for too long, it
warns you. Unless you cancel the warning in time, it tells the main valve to close, and keeps trying
until the water is off. It never opens the valve.

## Try it with no devices
You need Stet, Python 3 and two terminals in this folder. In the first, start a pretend house, which
has a burst pipe in its kitchen:

```sh
python3 examples/pretend_house.py
```

In the second, build leakguard, which takes a few minutes, and have it guard that house:

```sh
stet release -o out/leakguard
out/leakguard --meter http://127.0.0.1:8080/meter --valve http://127.0.0.1:8080/valve \
  --floor kitchen http://127.0.0.1:8080/kitchen --warning 5s
```

If you type nothing, it prints these lines over about seven seconds, each with the time in front:

```text
Watching the meter and 1 floor sensor.
You can type `cancel`, `snooze 2h` (or 90m, …), `resume`, `reset` or `status`.
WARNING: wet floor at kitchen. Shutting off in 5s unless you type `cancel`.
SHUTTING OFF: wet floor at kitchen, and nobody canceled.
Asked the valve to close, and it accepted.
WATER OFF: a fresh reading shows no flow. Type `reset` before you open the valve.
```

Press Ctrl-C in each terminal to stop. Then start both again, and type `cancel` during the warning.

## Guard your own home
Run the same command with your own devices' addresses, and one `--floor NAME URL` for each sensor.
Each device has to answer over HTTP like this:

| Device | Request | Answer |
|-|-|-|
| Meter | `GET` | `{"liters_per_minute": 7.5}`, measured now. Only 0 means no flow. |
| Floor sensor | `GET` | `{"wet": false}` |
| Valve | `POST {"state":"closed"}` | Any 2xx status. It means that the valve accepted, not that it closed. |

These options say how patient leakguard is, and `--help` lists them all.

| Option | Default | What it sets |
|-|-|-|
| `--max-flow` | `30m` | how long water may run without a break |
| `--trickle` | `0` | the most liters per minute that don't count as running water |
| `--warning` | `1m` | how long you have to cancel a warning |
| `--recheck` | `15m` | how long a cancel excuses a floor that stays wet |
| `--poll` | `2s` | the time between readings of each sensor |
| `--timeout` | `2s` | how long a device gets to answer |
| `--retry` | `5s` | the time between requests to the valve, or tries of an alert |
| `--remind` | `2m` | the time between reminders that the water isn't off yet |

If something such as a water filter draws a little for hours, add `--trickle 0.3`. A reading of that
or less then counts as a break in the flow, though it doesn't end a warning that has begun.

### What it tells you
| A line that begins | Means |
|-|-|
| `WARNING` | A floor is wet, or water has run too long, and the countdown has begun. |
| `SHUTTING OFF` | It's telling the valve to close. The shutoff is *unconfirmed* until a fresh reading shows no flow. |
| `NO FLOW` | The shutoff is confirmed, but the valve hasn't accepted a request, so it may still be open. |
| `WATER OFF` | The shutoff is confirmed, and the valve has accepted a request. |
| `STILL TRYING` | The water isn't off yet. This repeats until `WATER OFF` or a `reset`. |
| `WET` | A floor got wet during a shutoff. |
| `SILENT` | A sensor has missed three readings in a row. You're also told when it's back. |

### What you can type
| Type | To |
|-|-|
| `cancel` | cancel the warnings that are counting down |
| `cancel 2` | with `--notify`, cancel just the warning that alert 2 announced |
| `snooze 2h` | postpone flow alarms, perhaps to fill a pool. A wet floor still warns |
| `resume` | end a snooze early |
| `reset` | end a confirmed shutoff, before you open the valve by hand |
| `status` | see the warnings, the snooze, any silent sensors or undelivered alerts and, during a shutoff, the wet floors |

### Stopping it, and keeping it running
Ctrl-C, SIGTERM or SIGHUP stops it, and its last line says whether a shutoff is still unconfirmed.
It exits with 3 if one is, and otherwise with 0. It exits with 2 if it can't use the command line,
or a secret or a `--listen` address that's given there. It ignores Ctrl-Z and Ctrl-D, and says so.

To keep a log that includes the last line, add `| tee -i log`. If you've redirected the output at a
terminal, the last line is shown there as well. Lines that can't be printed, as on a full disk, go to
standard error.

If you start it with `&`, it guards in the background, and takes commands after `fg`. To keep it
running after you log out, use tmux. Or run `mkfifo commands`, start it with `nohup` in front and
`<> commands &` at the end, and later run `echo cancel > commands`. With no input at all it still
guards, but only your phone can cancel.

## Use your phone
With `--notify`, leakguard sends alerts to an address of your choice. If you add `--listen` and
`--secret-file`, it also takes commands over HTTP. The secret is the file's first line, and needs at
least 16 characters. To try this, start the pretend house, which prints the alerts that it gets, and run:

```sh
(umask 077; head -c 18 /dev/urandom | base64 > secret)
out/leakguard --meter http://127.0.0.1:8080/meter --valve http://127.0.0.1:8080/valve \
  --floor kitchen http://127.0.0.1:8080/kitchen --notify http://127.0.0.1:8080/alerts \
  --listen 127.0.0.1:8090 --secret-file secret
```

The warning now ends with ``From your phone, send `cancel 2`.`` Within a minute, play the phone from
a third terminal in this folder:

```sh
curl -H "Authorization: Bearer $(cat secret)" -d 'cancel 2' http://127.0.0.1:8090/command
```

You get the lines that answer the command:

```text
Canceled: kitchen will warn again if it's still wet in 15m.
```

For a real phone, give `--listen` this machine's address on your home network.

**Commands** are as you'd type them, except that a cancel needs its id. A bare `cancel` gets status 400,
and is told to send `cancel ID`. A body that's no command, or is over 4,096 bytes, gets 400 and the
help. A wrong or missing secret gets 401, and another path or method gets 404.

**Alerts** are the first line, the last line, and those that tell of a warning, its cancel or
postponement, a reset, or a sensor that's back. So is every other line in the table under "What it
tells you". Each is sent as a POST, with a body like this:

```json
{"id":3,"text":"2027-01-06T08:51:26.826177Z SHUTTING OFF: wet floor at kitchen, and nobody canceled."}
```

They go one at a time, in order. One that gets 400, 409, 413 or 422 is given up, with an `ALERT REFUSED`
line that's only printed, and the next goes at once. Any other that gets no 2xx within `--timeout` is
sent again after `--retry`, and the third failure in a row prints `ALERTS FAILING`.

## Limits
**Leaks and shutoffs**
- Nothing outlasts a restart, not even a shutoff. A leak has to be noticed again, and gets a new warning.
- A leak that's no faster than `--trickle` gets no flow warning, so only a wet floor can catch it.
- While the meter never reads 0, a shutoff can't be reset. Even a trickle keeps it unconfirmed.
- A snooze outlasts a shutoff and its reset, and sends no alert unless it postpones a warning.
- A countdown doesn't wait for its warning to be printed or delivered.

**Devices**
- A wrong `--valve` shows only once a shutoff begins, since the valve's only request closes it.
- A valve that answers later than `--timeout` never gives `WATER OFF`, even if it does close.
- A device should send `Content-Length`, or an abrupt hang-up makes its answer a miss.
- One hub can serve the sensors and the valve, even if it answers 503 while it's busy, because the
  sensors are asked in turn and each request has its own connection. But its answers must take less
  than half of `--poll` divided by the number of sensors, counting the meter and every floor, on that
  hub or not. With two floors at the default 2 s, that's 333 ms. A slower hub needs a longer `--poll`.
- Alerts take no turn on a busy hub, so one that's sent there can collide with a reading or the valve.

**The running program**
- `Ctrl-\`, SIGUSR1 and SIGUSR2 kill it with no last line or alert.
- It guards nothing while it's frozen. SIGSTOP freezes it, and so does `stty tostop` while it's in the
  background.
- Ctrl-Z can freeze a `tee` that reads it. It goes on guarding, but you see none of its lines.

**The phone**
- Commands are plain HTTP, so whoever can see the traffic can see the secret. Use them on a home
  network or through a VPN, and never open the port to the internet.
- Guesses at the secret aren't slowed down, so make it a random one.
- At most 100 alerts wait. Beyond that the oldest is dropped, which leaves a gap in the ids. After the
  last line, those that wait get one more `--timeout` in all.
- An alert can arrive twice, with the same id and text.
- Ids start over after a restart, so an id from before it can name a new warning. Check the alert's time.

## What's proved
A proved rule has been checked by Stet for every state, event and time, while a tested one has only
been tried on examples. leakguard's decisions are proved, and carrying them out is mostly only tested.
So where a rule below says that you're told something, what's proved is the decision to tell you.

**Warnings**
- A shutoff begins when a warning has run out, and never otherwise. It's announced once, with the
  sensor whose warning ran out first.
- A warning is announced and lasts its full time. Only a cancel, a shutoff or, for flow, a snooze
  ends it sooner.
- After a bare `cancel` gets "Canceled", it takes a whole new warning to shut the water off. A cancel
  of one warning ends it, if it's still counting down, and neither ends nor delays any other.

**Wet floors**
- Outside a shutoff, a wet reading starts a warning whatever the snooze, unless you canceled that
  floor's warning less than `--recheck` ago and it hasn't read dry since. That a cancel does keep a
  wet floor quiet for that long is only tested.
- Once `--recheck` has passed, a canceled floor whose latest reading was wet warns again with no need
  of a new reading, unless a shutoff has begun. Any other floor's warning takes a wet reading.
- During a shutoff, a wet reading is announced at once, and just once, unless that floor's previous
  reading was wet too. It starts no countdown, and changes neither the requests nor the confirmation.

**Running water**
- Outside a shutoff, water that has run too long starts a warning as soon as no snooze is in force.
  It's timed from a reading above `--trickle` until one that isn't, and a cancel of its warning only
  starts the time over.
- A reading of `--trickle` or less starts no flow warning, and none starts until there's a faster one.

**Shutoffs**
- A shutoff is confirmed only by a reading of 0 that was asked for after it began. A later reading
  above 0 makes it begin again with no new warning. You're told, and a request to close is due at once.
- A request to close falls due every `--retry`, until the shutoff is confirmed and the valve has
  accepted one. Only a `reset` ends them sooner, and that's refused while the shutoff is unconfirmed.
- `WATER OFF` is given once, when the shutoff is confirmed and the valve has accepted a request that
  was sent since it began, or began again. With the confirmation alone, `NO FLOW` is given once, and
  a `reset` tells you to check the valve.
- Neither is given from when the meter is reported as silent until its next reading. That report undoes
  a confirmation unless the water is off, and moves no request or reminder.
- Until the water is off or you reset, you're reminded whenever another `--remind` has passed since
  the shutoff began, or began again. You're told that time, rounded down to a multiple of `--remind`.

**What you're told**
- Each notice of a warning, a cancel, a snooze, a shutoff or a reset is given once when it's true,
  and never otherwise.
- The words chosen for `status` and for the last line say that the water is off just when the shutoff
  is confirmed and the valve has accepted. With the confirmation alone, they say that the valve may
  still be open.
- The last line says `STILL UNCONFIRMED` just when a shutoff is unconfirmed at the stop, and it says
  if a warning was running. The exit code chosen is 3 for an unconfirmed shutoff, and otherwise 0.

**What the decisions are given**
- A meter reading is dated from before it was asked for, however late the answer comes.
- No reading is made up or changed, and a missed one counts only as time passing, or as the meter
  going silent. The valve counts as having accepted just when a request to it succeeded. The queue
  that carries these to the controller is only tested.
- Ctrl-Z is never taken for a stop.
- No decision crashes or hangs, given a floor that exists. That it does exist is checked at run time.

**The phone**
- Alerts are numbered in order. While the program runs, each waits unchanged until it's delivered or
  refused, or 100 newer ones wait.
- Only the oldest is sent, and it counts as delivered just when its request succeeded. It's given up
  just when it got 400, 409, 413 or 422.
- `cancel ID` picks a sensor only if ID is the latest id recorded for it. That each warning records
  the id that you were shown is only tested.
- A caller is signed in only after a check against your secret has passed. That it checks what the
  caller sent, and that a command needs a sign-in, are only tested.
- The phone can give only `cancel ID`, `snooze`, `resume`, `reset` or `status`.

## What's only tested
- **Devices.** Tests check that it calls the right address, understands the answer, gives up on a slow
  one, counts the misses that make a sensor silent, and shares a busy hub.
- **Doing several things at once.** Tests check that every reading reaches the controller and nothing
  else passes for one, that each decision starts from the one before, and that the countdowns are
  looked at often and by the right clock. They check that the valve is asked just when a request falls
  due or a busy hub has turned one away, and that no device, input, alert address, caller or stuck
  output holds up the rest.
- **Your input.** Tests check how options, commands and signals are read, and that Ctrl-Z doesn't
  freeze the program.
- **The phone.** Tests check which lines are alerts and which are answers, what an alert's request
  holds, when it's sent or tried again, and how a failing or refused one is reported. They also check
  the alerts' last `--timeout`, how the secret is read, and the status and words that a bad call gets.
- **Output.** Tests check the words and order of notices, how `status` is put together, that each line
  is printed, even the last, and that the program exits with the code that it chose.

## Working on it
`stet prove` proves the claims, and `stet test --scripts` runs all the tests. [NOTES.md](NOTES.md) has
the rules that must always hold, and the finer ones that this page leaves out.

| Where | What's there |
|-|-|
| src/controller.stet | The decisions. `Controller.step` lists its claims by rule, and src/promises.stet spells them out. |
| src/runner.stet | It starts the tasks, which are in control_loop.stet, sensors.stet, valve.stet and owner.stet. |
| src/wording.stet | The words of the notices and the status. `say` prints a line, and `say_and_alert` also sends it. |
| src/stories/ | Tests of the whole program in a simulated house, with slow devices, races and network faults. |
| test/ | Scripts that run the built program with real sockets, signals and terminals, and this page's examples. |
