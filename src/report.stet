// Turns the outcome of a run into the text that the command prints.
import unicode { Align, format_table }
import ./directory { Presumed }
import ./history { Gap, Record }
import ./messages { MachineId, WakeReason }
import ./node { Power }
import ./scenario { Scenario }
import ./schedule { format_length, format_time }
import ./simulation { Outcome }

type Report { plan: read Scenario, outcome: read Outcome }

pub fn write(plan: Scenario, outcome: Outcome) -> Text uses nothing {
  report = Report { plan, outcome }
  var sections: List<Text> = [report.heading(), report.machines(), report.totals(), report.gaps()]
  if plan.policy.has_reserve() { sections.push(report.shortages()) }
  sections += [report.verdicts(), report.requests()]
  sections.join("\n")
}

table power_name(power: Power) -> Str {
  :awake       => "awake"
  :asleep      => "asleep"
  :resuming(_) => "resuming"
  :crashed     => "down"
}

table presumed_name(state: Presumed) -> Str {
  :awake     => "awake"
  :asleep(_) => "asleep"
  :gone      => "gone"
}

fn hours(length: Duration) -> F64 { length.float_seconds() / 3600.0 }

fn section(title: Str, rows: [List<Text>]) -> Text {
  if rows.is_empty() { return "{title}: none\n" }
  "{title}: {rows.size}\n" + format_table(rows, []).lines().map(line => "  {line}\n").join("")
}

fn Report.name(self, id: MachineId) -> Text { @plan.machines[id].name }

fn Report.heading(self) -> Text {
  machines = @plan.machines.size.with_noun("machine", "machines")
  reserve = if @plan.policy.has_reserve() {
    ", keeping {@plan.policy.keep_awake} awake"
  } else {
    ""
  }

  "{machines} at {format_time(@plan.length)}, with {@plan.loss}% loss and seed {@plan.seed}"
    + "{reserve}\n"
}

fn Report.machines(self) -> Text {
  var rows: List<List<Text>> = [
    ["Machine", "Really", "Presumed", "Watcher", "Idle hours", "Hours slept", "Needless wakings"],
  ]

  for id, record in @outcome.history.records {
    watchers = record.watchers.sorted().map(watcher => @name(watcher))
    rows.push([
      @name(id),
      power_name(record.power),
      @presumed(id),
      if watchers.is_empty() { "-" } else { watchers.join(", ") },
      hours(record.idle).to_fixed(1),
      hours(record.slept).to_fixed(1),
      "{record.needless_wakings.size}",
    ])
  }

  format_table(rows, [:left, :left, :left, :left, :right, :right, :right])
}

// Returns what the awake machines presume, with a count for each opinion if they differ.
fn Report.presumed(self, id: MachineId) -> Text {
  var votes = Map<Text, Int>()
  for observer in @outcome.nodes {
    if observer.power is :awake {
      votes.increment(presumed_name(observer.directory.entries[id].state))
    }
  }

  match votes.entry_list().sorted_by(vote => (-vote.value, vote.key[..])) {
    [] => "-"
    [only] => only.key
    opinions => opinions.map(vote => "{vote.key} {vote.value}").join(", ")
  }
}

fn Report.totals(self) -> Text {
  records = @outcome.history.records
  slept = records.sum(record => hours(record.slept))
  idle = records.sum(record => hours(record.idle))
  share = if idle > 0.0 { " ({(100.0 * slept / idle).to_fixed(0)}%)" } else { "" }

  wakings = records.flat_map(record => record.needless_wakings)
  reasons = WakeReason.all.filter_map(reason => {
    count = wakings.count(each => each == reason)
    if count > 0 { "{reason.label} {count}" } else { none }
  })

  breakdown = if reasons.is_empty() { "none" } else { "{wakings.size} ({reasons.join(", ")})" }
  "Sleep gained: {slept.to_fixed(1)} of {idle.to_fixed(1)} idle hours{share}\n"
    + "Needless wakings: {breakdown}\n"
}

fn Report.gaps(self) -> Text {
  section("Unwatched periods", @outcome.history.gaps.map(gap => [
    format_time(gap.start),
    @name(gap.machine),
    "for {format_length(gap.end - gap.start)}",
    "after {@name(gap.last_watcher)} {gap.lapse.label}",
    "until {@recovery(gap)}",
  ]))
}

fn Report.recovery(self, gap: Gap) -> Text {
  match gap.recovery {
    :adopted(watcher) => "{@name(watcher)} adopted it"
    :woke => "it woke"
    :went_down => "it went down"
    :run_ended => "the run ended"
  }
}

fn Report.shortages(self) -> Text {
  section("Short of the reserve", @outcome.history.shortages.stretches.map(stretch => [
    format_time(stretch.start),
    "for {format_length(stretch.end - stretch.start)}",
    "after {@name(stretch.crashed)} crashed",
    match stretch.relief {
      :woke(machine) => "until {@name(machine)} woke"
      :restarted(machine) => "until {@name(machine)} restarted"
      :run_ended => "until the run ended"
    },
  ]))
}

fn Report.verdicts(self) -> Text {
  section("Marked gone", @outcome.history.verdicts.map(verdict => [
    format_time(verdict.at),
    @name(verdict.machine),
    "by {@name(verdict.watcher)}",
    if verdict.truth is :crashed {
      "rightly"
    } else {
      "wrongly: it was {power_name(verdict.truth)}"
    },
  ]))
}

fn Report.requests(self) -> Text {
  var rows = List<(Duration, List<Text>)>()
  for index, demand in @plan.demands {
    client = @outcome.clients[index]
    result = match client.status {
      :not_started => continue
      :waiting => "still waiting"
      :served(at) => "served in {(at - demand.at).float_seconds().to_fixed(1)}s"
      :refused(sender) => "refused by {@name(sender)}: no such service"
      :gave_up => "not served"
    }

    waker = if client.waker is some(id) { ", after {@name(id)} answered for it" } else { "" }
    request = demand.request
    rows.push(
      (demand.at, [format_time(demand.at), @name(request.machine), request.service, result + waker])
    )
  }

  section("Requests", rows.sorted_by(row => row.0).map(row => row.1))
}
