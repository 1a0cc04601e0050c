# Notes
README.md explains the words that are used here. There is no open question about the spec.

## Rules that must always hold
1. A watcher never goes to sleep until another machine has accepted all its sleepers, and itself.
2. A sleeper is marked gone only after the full series of wake attempts has failed. That includes
   the time to resume after the last one. An old verdict never hides a machine that has come back.
3. Two watchers that discover each other agree on which one stays: never both, and never neither.
   So do two drowsy machines, on which one stays awake.
4. Lost, late or repeated packets never leave a sleeper without a watcher. Only a crash can, or a
   whole series of wake attempts that goes unanswered.
5. A machine never sleeps while someone is using it.
6. The same scenario and seed always give the same report.
7. Any machine that nobody answers for can be found by a probe, in an office of any size.
8. A machine that was marked gone, and is still down, isn't passed off as a sleeper just because a
   neighbor slept through the news. With the default settings, no loss and no other crash, nobody
   answers for it for more than two minutes at a stretch, even if all who heard are asleep.
9. Unless a machine has crashed, the whole reserve is awake at every moment, however packets are
   lost, delayed or repeated. Two machines never both sleep because each counted on the other.
10. With no loss, a reserve of 2 or more that a crash has left short is refilled, so long as some
    machine is awake and enough aren't down. With the default timings and no more crashes, that
    takes at most two minutes, plus one for each machine that's down, and each crash leads to one
    `reserve` waking at most.
11. With a reserve of 2 or more, the report lists every stretch in which the office was short, and
    no other.
12. A press of the sleep button never shortens the wait that follows a later use, request, restart
    or waking.
13. With no loss and the default delay, no machine that hears a verdict on one that's still down
    goes on presuming it awake. Only the watcher's own word counts as hearing a verdict.
14. A note from an earlier sleep never hides a silent machine from a neighbor that last heard it was
    awake.
15. The report lists every unwatched period that has some length, and no other.

## Other rules that a user would notice

### Scenarios
- The day before the run is a Sunday. So a `daily` use or press at 24:00 also comes at the start of
  day 1, but no `weekdays` or `day N` line reaches into the run from that Sunday.
- Overlapping uses or outages count once. If a line such as `run` is repeated, the last one counts.

### Sleeping and waking
- A user wakes a machine at once. Only a wake packet takes `resume_time`.
- A machine is woken for a request if a wake packet for one reaches it before it has resumed, even
  if a check began the resume. Such a packet keeps a machine that's already awake up for `linger`.
- A machine drops its offer if it gets a probe for itself, a wake packet or a roll call.
- A press makes a machine ask for a successor without waiting out `handover_retry`, unless it has an
  offer open. It comes after any use, outage or resume that starts or ends at that moment, and
  before a request that's made then arrives, so the whole of `idle_after` follows that request.
- A crash loses a machine's sleepers, and it restarts awake. After a restart or a sleep, it presumes
  what it did before, until it hears otherwise.

### Adoption
- Adopting a sleeper under its latest note doesn't wake it. It may also be adopted under the note
  from an earlier sleep, which is handed on like any other, and sets the time of its check.
- A machine that's adopted with no note is checked at once, and a request for any service gets an
  answer from its finder. If it's really asleep under a note that was missed, it's woken as "fell
  silent", even when the reserve needs it.

### Verdicts
- A verdict is believed even if it's under an earlier sleep's note, and word that someone watches
  that same sleep doesn't undo it.
- A verdict that's passed on later only brings a check forward, and changes nobody's presumption. So
  a machine that slept through one may still adopt the missing machine, and answer for it during one
  series of wake attempts. A check that a verdict brings forward has the reason "thought gone".
- A machine remembers a verdict, through sleeps and crashes, until it hears that the missing one is
  awake or has left a later note.
- A machine that's marked gone is still probed, and gets one wake packet each time that nobody
  answers. So a wrong verdict is undone.

### The reserve
- If more than `keep_awake` would stay up for a machine, it takes the first to answer. So its
  watcher needn't be the first listed of all that are awake.
- While more than the reserve are awake, a drowsy machine's agreements add up over its tries. So it
  may sleep just after a backer has crashed, and a short stretch then starts at that sleep.
- A machine that counts too few awake, though none that it counted has fallen silent, wakes nobody
  for the reserve until a full series of roll calls has failed. That's as long as a series of
  probes.
- A replacement is picked by what its picker knows, so one that slept through a verdict may try that
  machine again. If there are too few sleepers, those that are marked gone are probed in every
  round, and one that has come back is woken as "thought gone".
- Wake attempts that have begun keep their reason when the reserve needs that sleeper. Those for the
  reserve go on even if it's made whole some other way.
- With a reserve to refill, if several machines find one that they counted silent in the same round,
  the first listed checks it and marks it gone. Loss, or `probe_attempts 1`, leaves that to chance.

### The report
- An unwatched period of under a second is listed as `for 0:00:00`.
- The reserve is judged at the end of each moment. So if one machine comes up just as another
  crashes, that neither starts a stretch nor breaks one.
- A verdict is listed once, until the machine has spoken or changed state, however many neighbors
  reach it. It's called right if the machine is down at that moment, so one that has just restarted
  is marked gone "wrongly".
- Requests that come after the end of the run are left out.
