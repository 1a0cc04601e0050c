// When machines sleep, and the hours that it gains.
import ../simulation { run }
import ./offices { Happening, server_and_desk, small_office }
import ./runs { play, report_of }

test "a desk sleeps whenever it has been idle for ten minutes" {
  outcome = play([server_and_desk, "set check_every 1d"])
  desk = outcome.history.records[1]
  expect desk.idle == 16h and 15h + 40m - 1s < desk.slept < 15h + 40m
  expect outcome.history.records[0].slept == 0s and outcome.history.gaps == []
}

test "an idle office keeps exactly one machine up, which watches all the others" {
  machines = List.filled_by(12, id => "machine pc{id}").join("\n")
  outcome = play([machines, "run 1h", "seed {each(1..=5)}", each("loss 0%", "loss 20%")])
  expect outcome.nodes.count(each => each.power is :awake) == 1
  expect outcome.nodes.any(each => each.watchlist.watches.size == 11)
}

test "when every packet is lost, nobody sleeps" {
  expect play([server_and_desk, "loss 100%"]).history.records.all(record => record.slept == 0s)
}

test "routine checks are needless wakings, and a waking on demand isn't" {
  outcome = play([server_and_desk, "request desk ssh day 1 20:00"])
  expect outcome.history.records[1].needless_wakings == [:routine]
  expect outcome.history.verdicts == []
}

test "a routine check keeps to linger, however long a client would wait" {
  text = """
    delay 1ms
    set reply_wait 30m
    set idle_after 11m
    set check_every 2h
    machine srv
    use srv daily 00:00-24:00
    machine ann ssh
    request ann ssh day 1 01:00
    run 5h
    """

  expect report_of(text) == """
    2 machines at day 1 05:00:00, with 0% loss and seed 1

    Machine  Really  Presumed  Watcher  Idle hours  Hours slept  Needless wakings
    srv      awake   awake     -               0.0          0.0                 0
    ann      asleep  asleep    srv             5.0          4.1                 1

    Sleep gained: 4.1 of 5.0 idle hours (82%)
    Needless wakings: 1 (routine check 1)

    Unwatched periods: none

    Marked gone: none

    Requests: 1
      day 1 01:00:00  ann  ssh  served in 1800.0s, after srv answered for it

    """
}

test "overlapping uses count once" {
  outcome = play([server_and_desk, "use desk day 1 16:00-18:00", "use desk day 1 10:00-11:00"])
  expect outcome.history.records[1].idle == 15h
}

test "only a daily use that runs past midnight covers the first morning" {
  (hours, idle) = each(
    ("daily 22:00-06:00", 16h),
    ("daily 24:00-06:00", 18h),
    ("daily 22:00-00:00", 22h),
    ("daily 22:00-24:00", 22h),
    ("weekdays 22:00-06:00", 22h),
    ("day 1 22:00-06:00", 22h),
  )

  expect play(["machine ann", "use ann {hours}"]).history.records[0].idle == idle
}

test "a daily night shift is under way when the run starts" {
  text = """
    delay 1ms
    machine srv
    machine ann ssh
    machine bob ssh
    machine cy ssh
    use srv daily 00:00-24:00
    use ann daily 22:00-06:00
    use bob weekdays 22:00-06:00
    use cy day 1 22:20-06:00
    """

  expect report_of(text) == """
    4 machines at day 2 00:00:00, with 0% loss and seed 1

    Machine  Really  Presumed  Watcher  Idle hours  Hours slept  Needless wakings
    srv      awake   awake     -               0.0          0.0                 0
    ann      awake   awake     -              16.0         15.8                 2
    bob      awake   awake     -              22.0         21.8                 3
    cy       awake   awake     -              22.3         22.1                 3

    Sleep gained: 59.7 of 60.3 idle hours (99%)
    Needless wakings: 8 (routine check 8)

    Unwatched periods: none

    Marked gone: none

    Requests: none

    """
}

test "the hours add up to those in the schedules" (
  happenings: List<Happening>,
  seed: Int,
  loss: u8,
) {
  outcome = run(small_office(happenings, seed, loss))
  for id, record in outcome.history.records {
    idle_minutes = List.filled_by(600, minute => minute).count(minute => {
      not happenings.any(happening => match happening {
        :use(desk, hour, hours) => desk == id and 60 * hour <= minute < 60 * (hour + hours)
        :down(desk, hour, hours) =>
          desk == id and 0 <= minute - 60 * hour - 40 < 60 * (hours else 10)
        :request(_, _) => false
      })
    })

    unwatched = outcome.history.gaps.sum(gap => if gap.machine == id {
      (gap.end - gap.start).micros()
    } else {
      0
    })

    expect record.idle == 1m * idle_minutes
    expect 1us * unwatched <= record.slept <= record.idle
  }
}

test "with no loss and no crash, every sleeper stays watched and every request is served" (
  happenings: List<Happening>,
  seed: Int,
) {
  outcome = run(small_office(happenings.filter(each => each is not :down(_, _, _)), seed, 0))
  expect outcome.history.gaps == [] and outcome.history.verdicts == []
  expect outcome.clients.all(asker => asker.status is :served(_))
  expect outcome.history.records.all(record => record.needless_wakings.all(why => why == :routine))
}
