# Notes

## Open questions
- **Should more than one machine stay up at night?** The spec asks for no reserve, so an idle office
  keeps just one machine awake. If that one crashes, nobody is left to probe, and the sleepers are
  unwatched until some machine is used or restarts. The report shows those periods.
- **Should a verdict outlast a machine that slept through it?** Today it doesn't. That machine
  adopts the missing one, and everyone presumes it asleep again until its check fails. If a request
  led to the verdict, that can take up to `check_every`. The alternative is a new message that has
  the adopter check at once.
- **Should a watcher confirm that its rival is still there before it gives way?** Today one packet
  settles it. So a late one, from a watcher that has since crashed or given up, can take a sleeper
  from its adopter until the next probe. That shows up with a `delay` of 10 s or so. The alternative
  is another exchange of packets, with both watching meanwhile.
- **Does a `daily` use that runs past midnight cover the first morning?** I took it that nothing
  begins before day 1, so `22:00-06:00` leaves the machine idle until 22:00 on that day.
- **What is sleep gained measured against?** I took an office whose machines never sleep, since that
  is the other way to stay reachable. So every hour asleep is an hour gained.
- **Is a wake-up check a needless waking?** I count it as one, since nobody wanted the machine. The
  report gives the count for each reason, so planned checks can be told from mistakes.
- **"Which one stays" can mean two things,** and both are settled: which of two watchers of one
  sleeper keeps it, and which of two drowsy machines stays awake.

## Rules that must always hold
1. A watcher never goes to sleep until another machine has accepted all its sleepers, and itself.
2. A sleeper is marked gone only after the full series of wake attempts has failed. That includes
   the time to resume after the last one.
3. Two watchers that discover each other agree on which one stays: never both, and never neither.
4. Lost, late or repeated packets never leave a sleeper without a watcher. Only a crash can, or a
   whole series of wake attempts that goes unanswered.
5. A machine never sleeps while someone is using it.
6. The same scenario and seed always give the same report.

## Other rules that a user would notice
- A machine's expected waking time is the start of its next scheduled use.
- A user wakes a machine at once. Only a wake packet takes `resume_time`.
- Serving a request counts as a use, so the machine stays up for `idle_after`.
- A machine that drops an offer and stays up tells everyone that it's awake. A probe for it or a
  wake packet makes it drop one.
- A crash loses a machine's sleepers, but not what it presumes. It restarts awake.
- A machine that has just woken or restarted presumes what it did before, until it hears otherwise.
  If nobody else is up, it probes slowly at first, and wakes the sleepers whose notes it missed.
- A sleeper may be adopted under the note from an earlier sleep. That note is handed on like any
  other, and sets the time of its check. A verdict under it doesn't sway a machine with later news,
  which adopts the sleeper and checks for itself.
- A machine that falls silent without leaving a note is checked at once, and a request for any
  service gets an answer from its finder.
- Other machines take a watcher's word that a sleeper is gone, unless they watch it themselves.
- A machine that's marked gone is still probed, and gets one wake packet each time that nobody
  answers. So a wrong verdict is undone.
- A sleeper is unwatched when no awake machine answers for it. One that's down doesn't count.
- A waking is needless if no client is waiting for one of that machine's services.
- Idle hours are those when a machine is neither in use nor down.
- A verdict is called right if the machine is down at that moment, so one that has just restarted is
  marked gone "wrongly".
- The report lists a verdict once, until the machine has spoken or changed state, however many
  neighbors reach it. It leaves out requests that come after the end of the run.
- Overlapping uses or outages count once. If a line such as `run` is repeated, the last one counts.
