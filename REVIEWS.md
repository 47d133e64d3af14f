# Reviews

## 2027-01-06, at fd7efce
**No bug found.** I ran the built program against devices on real sockets, and tried:
- **Devices:** odd addresses, about 30 odd or damaged answers, redirects, failed TLS handshakes, names
  that don't resolve, and 500 sensors that hang.
- **Rules that meet:** `--trickle` at its edge, before silence and during a shutoff; a snooze across a
  shutoff and its reset; tiny, huge and misspelled times and rates; odd floor names.
- **The phone:** wrong and odd secrets, odd bodies and headers, three cancels at once, and failing alerts.
- **The process:** a restart during a shutoff, `nohup` and a logout, closed input and output, a paused
  terminal, a full pipe, and its output piped into its input. Over 64,000 requests, neither its memory
  nor its open files grew.

Not tried: a name server that hangs, an HTTPS device that works, and a machine that sleeps.

### For the owner to decide
Each of these follows README.md or NOTES.md, but could hurt. I saw each, and the worst is first.
1. **One refused alert holds back the rest.** The address answered 400 to alert 1 alone. It was never
   sent the `WARNING`, `SHUTTING OFF` or `WATER OFF`, and only the screen said `ALERTS FAILING`.
2. **The countdown doesn't wait until you've been told.** With the alert address briefly down and
   `--retry` longer than `--warning`, the warning reached it after the water was off.
3. **Ctrl-Z hides the warning if you use `| tee -i log`,** which README.md suggests. A floor then got
   wet, and the valve was told to close with nothing on the screen. Rule 8 in NOTES.md makes no
   exception for this.
4. **A frozen guard does nothing.** Started with `&` under `stty tostop`, it froze at once, and a wet
   floor never closed the valve. After SIGSTOP and SIGCONT, a `cancel` typed in time was `Too late`.
5. **A wrong `--valve` shows only during a leak.** One that answered 404 got no mention until the
   shutoff. No alert gives that reason, and with no flow a stop still exits with 0.
6. **A floor that was wet and goes silent never warns again.** After `cancel` and "kitchen will warn
   again if it's still wet", its sensor died, as a flooded one might. There was just one `SILENT`.
   The meter is treated the other way: water last seen running goes on warning.
7. **A meter that never reads exactly 0 can't be reset.** With `--trickle 0.3` and a reading of 0.2
   after the valve accepted, the requests and `STILL TRYING` went on and `reset` was refused, so only a
   restart ends it. A reading of 0.01 likewise undid `WATER OFF`. A filter ahead of the valve would do this.
8. **`--trickle` hides some leaks.** A steady 0.3, or 432 liters a day, got no warning at `--trickle 0.3`.
   Nor did 20 liters a minute, when one reading in each `--max-flow` dipped to 0.3.
9. **A restart forgets a shutoff, and reuses ids.** Killed during an unconfirmed one, it came back with a
   new countdown, and `cancel 2`, the old warning's id, canceled it.
10. **`WATER OFF` can rest on an old reading.** After `NO FLOW` the meter went silent: "No shutoff can be
    confirmed". When the valve accepted later, it still said "a fresh reading shows no flow".
11. **A snooze outlasts a shutoff.** After `reset`, "watching for leaks again" didn't mention it, and
    water ran past `--max-flow` with no warning. Only `status` shows it.
