# Reviews

## 2027-01-08, at c7b2bb2
One bug, in the report. None was found in the machines' rules or in the sleep button.

### Bug: a power cut is reported as unwatched periods that never happened

    machine srv
    machine ann
    machine bob
    use srv daily 00:00-24:00
    down srv day 1 02:00 for 1h
    down ann day 1 02:00 for 1h
    down bob day 1 02:00 for 1h
    run 4h

**The right answer** is `Unwatched periods: none`. ann and bob are watched until 02:00 and down from
02:00, and NOTES.md says that a machine that's down doesn't count as unwatched.

**The program prints:**

    Unwatched periods: 2
      day 1 02:00:00  ann  for 0:00:00  after srv crashed  until it went down
      day 1 02:00:00  bob  for 0:00:00  after srv crashed  until it went down

With `machine srv` listed last, the watcher and the times are the same, and it prints `none`. A cut
in an idle office of 100 gives `Unwatched periods: 99`. A sleeper whose use starts just as its
watcher crashes can get such a line too, ending `until it woke`:

    machine ann
    machine bob
    use bob day 1 02:00-03:00
    down ann day 1 02:00
    run 3h

### Known gaps, for the owner to decide
README.md or NOTES.md allows each of these, so they aren't counted as bugs.

1. **A press in the last second of a use is lost, and nothing says so.** With `set idle_after 1h`,
   `use ann day 1 09:00-17:00`, `sleep ann day 1 16:59:59` and another machine always in use, ann is
   still awake at 17:59. This is the open question in NOTES.md.
2. **A second crash can pass off a missing machine as a sleeper for hours.** Below, ann is rightly
   marked gone at 01:00:35. Yet from 02:05 to 06:10 it's presumed `asleep`, with bob as its watcher.

       machine srv
       machine ann ssh
       machine bob
       use srv daily 00:00-24:00
       use bob day 1 00:00-00:20
       use bob day 1 02:00-12:00
       down ann day 1 00:45
       request ann ssh day 1 01:00
       down srv day 1 01:30
       run 6h

3. **A machine that slept early is slow to rescue a large office, and wakes much of it.** Take
   machines m1 to m300, `sleep m300 day 1 00:01`, `down m1 day 1 01:00` and
   `use m300 day 1 02:00-23:00`. The last sleeper is unwatched until 03:17:24, though m300 has been
   up for 77 minutes, and there are 80 needless wakings as "fell silent". With `--keep-awake 2`, all
   are watched by 01:07:20, after 4 needless wakings.
4. **With no reserve, one crash strands the office for a weekend.** When the only awake machine
   crashed on Friday at 19:00, its sleeper was unwatched for 62 hours, and a request wasn't served.
5. **A very late packet can take a sleeper from its adopter.** In 30 runs of 10 machines with two
   crashes, that happened 3 times with `delay 20s`, for up to 65 seconds, and 25 times with
   `delay 60s`, for up to 337 seconds. It wasn't seen with the default delay.

### What else was tried
- **34,000 random offices** of 2 to 25 machines, with uses, presses, outages and requests bunched at
  the same moments, and reserves of up to 5. A quarter had loss, and a quarter had odd settings.
  None panicked or hung, and idle hours matched a separate model. Those with neither were also
  checked for wrong or repeated verdicts, unserved requests, double watchers, wrong presumptions,
  slow refills and extra `reserve` wakings. Only the bug above turned up.
- **8,000 offices with one missing machine,** whose neighbors kept waking and being pressed. Asked
  every 10 seconds after the verdict, they never answered for it more than four times running.
- **Every button pressed at once,** among 100 or 300 machines, with reserves of up to 50 and up to
  10% loss. Each office settled at its reserve within five minutes.
- **A restart and a press just at a verdict,** in 300 runs. Seven had the one waking that NOTES.md
  allows, and all ended presumed asleep.
- **Odd input:** a byte order mark, CRLF, a machine named `day`, a repeated machine, 24:00, huge
  days and durations, `nan%`, and a report as the scenario. Each was read or cleanly refused.
- **Size.** A day of machines on the same hours took 5 seconds for 500, 29 for 1,000 (55 with a
  reserve of 2) and 137 for 2,000. README.md says up to 20 seconds for 1,000.
