# Reviews

## 2027-01-06, at fd7efce
**No bug found.** I ran the built program against devices on real sockets, and tried:
- **Devices:** odd addresses, about 30 odd or damaged answers, redirects, failed TLS handshakes, names
  that don't resolve, and 500 sensors that hang.
- **Rules that meet:** `--trickle` at its edge, before silence and during a shutoff; a snooze across a
  shutoff and its reset; tiny, huge and misspelled times and rates; odd floor names.
- **The phone:** wrong and odd secrets, odd bodies and headers, three cancels at once, and failing alerts.
- **The process:** a restart during a shutoff, `nohup` and a logout, closed input and output, a paused
  terminal, a full pipe, and its output piped into its input. Over 64,000 requests, neither its memory
  nor its open files grew.

Not tried: a name server that hangs, an HTTPS device that works, and a machine that sleeps.

### For the owner to decide
Each of these follows README.md or NOTES.md, but could hurt. I saw each, and the worst is first.
1. **One refused alert holds back the rest.** The address answered 400 to alert 1 alone. It was never
   sent the `WARNING`, `SHUTTING OFF` or `WATER OFF`, and only the screen said `ALERTS FAILING`.
2. **The countdown doesn't wait until you've been told.** With the alert address briefly down and
   `--retry` longer than `--warning`, the warning reached it after the water was off.
3. **Ctrl-Z hides the warning if you use `| tee -i log`,** which README.md suggests. A floor then got
   wet, and the valve was told to close with nothing on the screen. Rule 8 in NOTES.md makes no
   exception for this.
4. **A frozen guard does nothing.** Started with `&` under `stty tostop`, it froze at once, and a wet
   floor never closed the valve. After SIGSTOP and SIGCONT, a `cancel` typed in time was `Too late`.
5. **A wrong `--valve` shows only during a leak.** One that answered 404 got no mention until the
   shutoff. No alert gives that reason, and with no flow a stop still exits with 0.
6. **A floor that was wet and goes silent never warns again.** After `cancel` and "kitchen will warn
   again if it's still wet", its sensor died, as a flooded one might. There was just one `SILENT`.
   The meter is treated the other way: water last seen running goes on warning.
7. **A meter that never reads exactly 0 can't be reset.** With `--trickle 0.3` and a reading of 0.2
   after the valve accepted, the requests and `STILL TRYING` went on and `reset` was refused, so only a
   restart ends it. A reading of 0.01 likewise undid `WATER OFF`. A filter ahead of the valve would do this.
8. **`--trickle` hides some leaks.** A steady 0.3, or 432 liters a day, got no warning at `--trickle 0.3`.
   Nor did 20 liters a minute, when one reading in each `--max-flow` dipped to 0.3.
9. **A restart forgets a shutoff, and reuses ids.** Killed during an unconfirmed one, it came back with a
   new countdown, and `cancel 2`, the old warning's id, canceled it.
10. **`WATER OFF` can rest on an old reading.** After `NO FLOW` the meter went silent: "No shutoff can be
    confirmed". When the valve accepted later, it still said "a fresh reading shows no flow".
11. **A snooze outlasts a shutoff.** After `reset`, "watching for leaks again" didn't mention it, and
    water ran past `--max-flow` with no warning. Only `status` shows it.

## 2027-01-06, a second review, at a931747
**One small bug found.** I ran the built program where the first review didn't look:
- **HTTPS that works:** a whole shutoff, Ctrl-Z, and its TLS helper killed or missing. Over 10,000
  requests, neither its memory nor its open files grew.
- **A name server that hangs:** 40 hung names beside a good valve, an outage during a shutoff, and
  failed lookups at a paused terminal or a full pipe. The valve was reached whenever its own name could
  be looked up. For this alone I used a scratch copy of the build, which asked a name server on loopback.
- **Devices:** endless answers, valves that take 3 to 40 s, and hubs that do one thing at a time.
- **The phone:** IPv6, proxy headers, 2,000 callers that hang up, callers from 1,500 addresses with
  only 256 open files allowed, and a secret file that's a link or was written on Windows.
- **The process:** eight other signals, input that doesn't block, output to a socket, and the exit code
  with broken or stuck output.

Not tried: two name servers of which the first is dead, a change of date, and a machine that sleeps.

### Bug: a stop exits with 101 if the output's reader took part of its backlog and paused
**Input.** The output goes to a pipe that stays open. It fills, and its reader takes a little and pauses
again, as a pager does. Then comes SIGTERM, with no shutoff unconfirmed. This needs no devices:

    yes status | head -3000 |
      { timeout --preserve-status 3 tmp/main --meter http://127.0.0.1:9/ --valve http://127.0.0.1:9/
        echo "exit $?" >&2; } |
      { sleep 1; head -c 4096 >/dev/null; sleep 9; }

**The right answer** is exit 0, about 2 s after the stop. README.md says that it exits with 3 if a
shutoff is unconfirmed, "and otherwise with 0", and NOTES.md that the last lines wait 2 s. That's what
happens if the reader takes nothing.

**What it did.** It exited with 101, 4 s after the stop, with or without `--listen`. Standard error got
only `The program couldn't write its standard output.`, and no `Stopped.` line.
It did the same after `WATER OFF` with nothing typed, when 1,900 refused requests to the valve had
filled the pipe. I used `--retry 5ms`, and the default would take under three hours. With the shutoff
still unconfirmed, it rightly exited with 3, but again after 4 s. In both of those runs the output
ended in the middle of a line, and only the alert carried the last line.

### For the owner to decide
An owner could have wanted each of these, but they could hurt. I saw each, and the worst is first.
1. **A hub that refuses while it's busy can lose the same sensors for good.** Mine took 50 ms a request
   and answered 503 meanwhile. Every sensor is asked at the same instant, so in 44 s neither floor was
   read, and the wet cellar never warned. Each got one `SILENT`. README.md says, with no limit, that one
   small device can serve several.
2. **A whole answer with no `Content-Length` can be thrown away.** Python's `http.server` over HTTPS
   sent `{"wet": true}`, which curl reads, and hung up without TLS's closing notice. That gave `SILENT`,
   "its answer can't be understood", and no warning. So did a plain HTTP device that hung up without
   reading all of the request. With a length both work, but README.md doesn't ask for one.
3. **Ctrl-\ kills it, and your phone isn't told.** During an unconfirmed shutoff there was no last line
   and no alert. SIGUSR1 and SIGUSR2 kill it too. README.md warns only of what can freeze it.
4. **A valve that answers only once it has moved is never heard.** One that took 3 s, with the default
   `--timeout`, closed, but `WATER OFF` never came. One that took 6 s, on a hub that serves one request
   at a time, was kept so busy by the retries that its meter and its floor went `SILENT`.
5. **A snooze sends no alert, unless it postpones a warning.** `snooze 1000h` from the phone left no
   trace among the alerts, so whoever has seen the secret can turn flow alarms off unnoticed while
   you're away.
