# Reviews

## 2027-01-08, at c7b2bb2
One bug, in the report. None was found in the machines' rules or in the sleep button.

### Bug: a power cut is reported as unwatched periods that never happened

    machine srv
    machine ann
    machine bob
    use srv daily 00:00-24:00
    down srv day 1 02:00 for 1h
    down ann day 1 02:00 for 1h
    down bob day 1 02:00 for 1h
    run 4h

**The right answer** is `Unwatched periods: none`. ann and bob are watched until 02:00 and down from
02:00, and NOTES.md says that a machine that's down doesn't count as unwatched.

**The program prints:**

    Unwatched periods: 2
      day 1 02:00:00  ann  for 0:00:00  after srv crashed  until it went down
      day 1 02:00:00  bob  for 0:00:00  after srv crashed  until it went down

With `machine srv` listed last, the watcher and the times are the same, and it prints `none`. A cut
in an idle office of 100 gives `Unwatched periods: 99`. A sleeper whose use starts just as its
watcher crashes can get such a line too, ending `until it woke`:

    machine ann
    machine bob
    use bob day 1 02:00-03:00
    down ann day 1 02:00
    run 3h

### Known gaps, for the owner to decide
README.md or NOTES.md allows each of these, so they aren't counted as bugs.

1. **A press in the last second of a use is lost, and nothing says so.** With `set idle_after 1h`,
   `use ann day 1 09:00-17:00`, `sleep ann day 1 16:59:59` and another machine always in use, ann is
   still awake at 17:59. This is the open question in NOTES.md.
2. **A second crash can pass off a missing machine as a sleeper for hours.** Below, ann is rightly
   marked gone at 01:00:35. Yet from 02:05 to 06:10 it's presumed `asleep`, with bob as its watcher.

       machine srv
       machine ann ssh
       machine bob
       use srv daily 00:00-24:00
       use bob day 1 00:00-00:20
       use bob day 1 02:00-12:00
       down ann day 1 00:45
       request ann ssh day 1 01:00
       down srv day 1 01:30
       run 6h

3. **A machine that slept early is slow to rescue a large office, and wakes much of it.** Take
   machines m1 to m300, `sleep m300 day 1 00:01`, `down m1 day 1 01:00` and
   `use m300 day 1 02:00-23:00`. The last sleeper is unwatched until 03:17:24, though m300 has been
   up for 77 minutes, and there are 80 needless wakings as "fell silent". With `--keep-awake 2`, all
   are watched by 01:07:20, after 4 needless wakings.
4. **With no reserve, one crash strands the office for a weekend.** When the only awake machine
   crashed on Friday at 19:00, its sleeper was unwatched for 62 hours, and a request wasn't served.
5. **A very late packet can take a sleeper from its adopter.** In 30 runs of 10 machines with two
   crashes, that happened 3 times with `delay 20s`, for up to 65 seconds, and 25 times with
   `delay 60s`, for up to 337 seconds. It wasn't seen with the default delay.

### What else was tried
- **34,000 random offices** of 2 to 25 machines, with uses, presses, outages and requests bunched at
  the same moments, and reserves of up to 5. A quarter had loss, and a quarter had odd settings.
  None panicked or hung, and idle hours matched a separate model. Those with neither were also
  checked for wrong or repeated verdicts, unserved requests, double watchers, wrong presumptions,
  slow refills and extra `reserve` wakings. Only the bug above turned up.
- **8,000 offices with one missing machine,** whose neighbors kept waking and being pressed. Asked
  every 10 seconds after the verdict, they never answered for it more than four times running.
- **Every button pressed at once,** among 100 or 300 machines, with reserves of up to 50 and up to
  10% loss. Each office settled at its reserve within five minutes.
- **A restart and a press just at a verdict,** in 300 runs. Seven had the one waking that NOTES.md
  allows, and all ended presumed asleep.
- **Odd input:** a byte order mark, CRLF, a machine named `day`, a repeated machine, 24:00, huge
  days and durations, `nan%`, and a report as the scenario. Each was read or cleanly refused.
- **Size.** A day of machines on the same hours took 5 seconds for 500, 29 for 1,000 (55 with a
  reserve of 2) and 137 for 2,000. README.md says up to 20 seconds for 1,000.

## 2027-01-08, second review, at 01704d9
This looked where the first didn't: what machines presume after a verdict, larger offices over
several days, heavy loss, long scenarios and the command's options. It found one more bug. The code
hasn't changed since the first review, so that one's bug and gaps still stand.

### Bug: machines that hear a right verdict go on presuming the dead machine awake, for up to hours

    for i in 1 2 3 4 5; do
      echo "machine m$i"
      echo "use m$i weekdays 09:00-17:00"
    done > office
    echo "down m5 day 1 10:04" >> office
    tmp/main office --run 10h15m

**The right answer** is that m5 is presumed `gone`. The other four are awake throughout, and there's
no loss, so all have heard the verdict. NOTES.md says that "other machines take a watcher's word
that a sleeper is gone, unless they watch it themselves". Its exception is a verdict under the note
from an earlier sleep, but m5 was awake when it crashed, and hasn't come back.

**The program prints,** nine minutes after the verdict:

    m5       down    awake 2, gone 2  -               9.0          8.8                 1
    ...
    Marked gone: 1
      day 1 10:05:59  m5  by m1  rightly

It lasts longer in a larger office. With 100 such machines and `down m100 day 1 10:04`, some machine
still presumed m100 awake at 11:00 for 56 of the seeds 1 to 100, at 13:00 for 20, and at 16:00 for
two (24 and 69). It happens with `--keep-awake 2` too.

### Known gaps, for the owner to decide
README.md or NOTES.md allows each of these, or an owner might, so they aren't counted as bugs.

1. **One crash can pass off a dead machine as a sleeper for five hours.** Below, ann crashes while
   awake, and srv knows that it had woken. But bob adopts it under the note from its earlier sleep,
   and it isn't marked gone until 06:10:35. That happened for six of the seeds 1 to 8. For the other
   two, srv marked it gone by 01:05.

       machine srv
       machine ann ssh
       machine bob
       use srv daily 00:00-24:00
       use bob day 1 00:00-00:20
       use bob day 1 01:02-12:00
       request ann ssh day 1 01:00
       down ann day 1 01:02
       seed 2
       run 7h

2. **A `reply_wait` well over `linger` can leave a healthy sleeper's request unserved.** With
   `set reply_wait 90s` and no loss, a request wakes the sleeper, which is asleep again before the
   client's next try. That repeats until the client gives up. The report says `not served` and
   `Needless wakings: none`, and nothing warns that the two settings clash.
3. **Total loss takes minutes.** A week of 100 machines on the hours above takes 0.8 seconds, as
   README.md says. With `--loss 100` it took 233 seconds, or 435 with `--keep-awake 2` as well. With
   `--loss 90` it took 24 seconds, and the report had 1.3 million lines.
4. **Loss makes a large reserve wake sleepers when nothing has crashed.** A day of 100 machines that
   keep 20 awake had no `reserve` waking at 10% loss, 51 at 20% and 391 at 30%.
5. **Two damaged scenarios are read without complaint.** A file that's cut short at `09:00-17:3` is
   read as ending at 17:03. One whose lines end in a bare carriage return is read as a single line,
   so it has one machine.

### What else was tried
- **3,669 random offices** of 4 to 120 machines, for 2 to 8 days with no loss. They had presses,
  reserves of up to 6, and outages of up to half the office at once. None panicked or hung, or had a
  wrong verdict, an unexplained unserved request, a double watcher, a slow refill or an extra
  `reserve` waking. In two, live machines were presumed gone at the end, but not five minutes later.
- **The ticket's second rule.** A third of those offices were also run without their presses, on
  this program and on the one from before the sleep button. The reports were identical.
- **Repeated and shuffled lines,** in another third. Two reports changed, both through the order of
  their `down` lines. The order of `use` and `sleep` lines made no difference.
- **The two-minute limit in 300 offices of 60 to 200,** asking every 10 seconds until the end of day
  2. After its verdict, nobody answered for the missing machine more than four times running.
- **Size.** For 100 machines, a year took 31 seconds, a year given as 292,000 `use` lines took 44,
  and a week with 200,000 requests took 4. With 90 of them down for good, a week took 2.
- **Options and files:** negative, zero, huge, repeated and malformed values, a folder, a missing
  file, a link and wide names. Each was read or cleanly refused.
