# Notes

## Open questions
- Does a machine "hear a verdict", in rule 14, when a neighbor passes one on later? For now only the
  watcher's own word counts, since the missing machine may have come back in between. So one that
  slept through a verdict presumes what it did before, until a probe finds that machine silent.

## Rules that must always hold
1. A watcher never goes to sleep until another machine has accepted all its sleepers, and itself.
2. A sleeper is marked gone only after the full series of wake attempts has failed. That includes
   the time to resume after the last one. An old verdict never hides a machine that has come back.
3. Two watchers that discover each other agree on which one stays: never both, and never neither.
   So do two drowsy machines, on which one stays awake.
4. Lost, late or repeated packets never leave a sleeper without a watcher. Only a crash can, or a
   whole series of wake attempts that goes unanswered.
5. A machine never sleeps while someone is using it.
6. The same scenario and seed always give the same report.
7. Any machine that nobody answers for can be found by a probe, in an office of any size.
8. A machine that was marked gone, and is still down, isn't passed off as a sleeper just because a
   neighbor slept through the news. With the default settings, no loss and no other crash, nobody
   answers for it for more than two minutes at a stretch, even if all who heard are asleep.
9. Unless a machine has crashed, the whole reserve is awake at every moment, however packets are
   lost, delayed or repeated. Two machines never both sleep because each counted on the other.
10. With no loss, a reserve of 2 or more that a crash has left short is refilled, so long as some
    machine is awake and enough aren't down. With the default timings and no more crashes, that
    takes at most two minutes, plus one for each machine that's down, and each crash leads to one
    `reserve` waking at most.
11. With a reserve of 2 or more, the report lists every stretch in which the office was short, and
    no other.
12. A press of the sleep button never shortens the wait that follows a later use, request, restart
    or waking.
13. The sleep button has no effect on the report of a scenario with no `sleep` line.
14. With no loss and the default delay, no machine that hears a verdict on one that's still down
    goes on presuming it awake.
15. A note from an earlier sleep never hides a silent machine from a neighbor that last heard it was
    awake.
16. The report lists every unwatched period that has some length, and no other.

## Other rules that a user would notice
- A `daily` use that runs past midnight covers the morning of day 1 too, as does one that starts at
  24:00. A `weekdays` use doesn't, since the day before is a Sunday, and nor does a `day N` use.
- An idle office keeps just `keep_awake` machines awake. If they all crash, the sleepers are
  unwatched until some machine is used or restarts.
- One packet settles which of two watchers stays, with no confirmation. So a very late one, from a
  watcher that has since crashed or given up, can take a sleeper from its adopter until the next
  probe. That shows up with a `delay` of 10 s or so.
- A machine's expected waking time is the start of its next scheduled use.
- A user wakes a machine at once. Only a wake packet takes `resume_time`.
- A machine is woken for a request if a wake packet for one reaches it before it has resumed, even
  if a check began the resume. Such a packet keeps a machine that's already awake up for `linger`.
- Serving a request counts as a use, so the machine stays up for `idle_after`.
- A machine that drops an offer and stays up tells everyone that it's awake. A probe for it or a
  wake packet makes it drop one, as does a roll call.
- A crash loses a machine's sleepers, but not what it presumes. It restarts awake.
- A machine that has just woken or restarted presumes what it did before, until it hears otherwise.
  If nobody else is up, its random probes are slow at first, and it wakes the sleepers whose notes
  it missed.
- A sleeper may be adopted under the note from an earlier sleep. That note is handed on like any
  other, and sets the time of its check. Adopting a sleeper under its latest note doesn't wake it.
- A machine that last heard a neighbor was awake probes for it as if nobody held an earlier note,
  even if it's handed that note itself. So the neighbor is found at the pace of that machine's
  random probes, and is woken as "fell silent" if it's really asleep under a note that was missed.
- A machine that falls silent without leaving a note is checked at once, and a request for any
  service gets an answer from its finder.
- Other machines take a watcher's word that a sleeper is gone, even under an earlier sleep's note.
  Hearing that someone watches that same sleep doesn't change their minds. But one that watches it
  too checks at once, and one with news from after the wake attempts began presumes what it did.
- That news has to be later than what the watcher knew. A machine's own word dates from its arrival,
  and a note that's passed on from when it was left.
- A verdict that's passed on later only brings a check forward, and changes nobody's presumption. So
  a machine that slept through one may still adopt the missing machine, and answer for it during one
  series of wake attempts. If that check wakes a sleeper, its reason is "thought gone".
- A machine remembers a verdict, through sleeps and crashes, until it hears that the missing one is
  awake or has left a later note.
- A machine that's marked gone is still probed, and gets one wake packet each time that nobody
  answers. So a wrong verdict is undone.
- A sleeper is unwatched when no awake machine answers for it. One that's down doesn't count. A
  period of under a second is listed as `for 0:00:00`.
- A waking is needless if no client is waiting for one of that machine's services. So a routine
  check is one, and the report gives each reason its own count.
- Sleep gained is measured against machines that never sleep, so every hour asleep counts.
- Idle hours are those when a machine is neither in use nor down.
- A verdict is called right if the machine is down at that moment, so one that has just restarted is
  marked gone "wrongly".
- The report lists a verdict once, until the machine has spoken or changed state, however many
  neighbors reach it. It leaves out requests that come after the end of the run.
- If more than `keep_awake` would stay up for a machine, it takes the first to answer. So its
  watcher needn't be the first listed of all that are awake.
- While more than the reserve are awake, a drowsy machine's agreements add up over its tries. So it
  may sleep just after a backer has crashed, and a short stretch then starts at that sleep.
- A machine that counts too few awake, though none that it counted has fallen silent, wakes nobody
  for the reserve until a full series of roll calls has failed. That's as long as a series of probes.
- A replacement is picked by what its picker knows. So one that slept through a verdict may try that
  machine again, and a sleeper whose note it missed is woken as "fell silent", not `reserve`.
- If there are too few sleepers to refill the reserve, those that are marked gone are probed in
  every round. One that has come back is woken as "thought gone".
- Wake attempts that have begun keep their reason when the reserve needs that sleeper. Those for the
  reserve go on even if it's made whole some other way.
- With a reserve to refill, if several machines find one that they counted silent in the same round,
  the first listed checks it and marks it gone. Loss, or `probe_attempts 1`, leaves that to chance.
- The reserve is judged at the end of each moment. So if one machine comes up just as another
  crashes, that neither starts a stretch nor breaks one.
- A press in the middle of a use does nothing, and isn't remembered.
- A press only ends the wait, so rules 1 and 9 still hold. The machine finishes its wake attempts
  and earlier probes, and hands over as usual. If it can't be spared, it stays up until it can.
- A press makes a machine ask for a successor at once, whatever is left of `handover_retry`, unless
  it has an offer open.
- A press comes after any use, outage or resume that starts or ends at that moment. A request that's
  made at that moment arrives later, so the whole of `idle_after` follows it.
- A press at `weekdays 24:00` comes at the end of Monday to Friday, so not at the start of day 1.
- A machine that restarts and is pressed just as it's marked gone may leave its note before the
  verdict is heard. It's then checked at once, as "thought gone".
- Overlapping uses or outages count once. If a line such as `run` is repeated, the last one counts.
