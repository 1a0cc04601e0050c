# Notes

## Open questions
- **Should more than one machine stay up at night?** The spec asks for no reserve, so an idle office
  keeps just one machine awake. If that one crashes, nobody is left to probe, and the sleepers are
  unwatched until some machine is used or restarts. The report shows those periods.
- **What is sleep gained measured against?** I took an office whose machines never sleep, since that
  is the other way to stay reachable. So every hour asleep is an hour gained.
- **Is a wake-up check a needless waking?** I count it as one, since nobody wanted the machine. The
  report gives the count for each reason, so planned checks can be told from mistakes.
- **"Which one stays" can mean two things,** and both are settled: which of two watchers of one
  sleeper keeps it, and which of two drowsy machines stays awake.

## Rules that must always hold
1. A watcher never goes to sleep until another machine has accepted all its sleepers, and itself.
2. A sleeper is marked gone only after the full series of wake attempts has failed.
3. Two watchers that discover each other agree on which one stays: never both, and never neither.
4. Lost, late or repeated packets never leave a sleeper without a watcher. Only a crash can, or a
   whole series of wake attempts that goes unanswered.
5. A machine never sleeps while someone is using it.
6. The same scenario and seed always give the same report.
