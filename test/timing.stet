// Times the two calls for the scripts, and stops one that takes too long for its input.

import cores
import periods { Period, Plan, Record, Rules }
import tasks

pub const strict = Rules { continuous: true, no_overlap: true }
pub const stay_ended = Rules { ..strict, replaced_stay_ended: true }

// The CPU time that a call may take for each record and each reference. It's about five times what
// the slowest shape needs, and well under what a quadratic method needs at the scripts' sizes.
const time_per_item = 100us

pub data Counts { findings: Int, repairs: Int }

pub fn record(key: Int, start: Int, end: Int, targets: [Int]) -> Record<Text> {
  Record {
    key: "key {key}",
    period: Period { start, end },
    references: targets.map(n => "key {n}"),
  }
}

// Which records a closed period is locked on.
pub type Closing = all_records | unreferenced

pub fn closed(
  take records: List<Record<Text>>,
  closing: Closing,
  lock: Period,
) -> List<Record<Text>> {
  targets = Set.of(records.flat_map(record => record.references))
  for edit record in records {
    if closing == :all_records or not targets.has(record.key) { record.locks.push(lock) }
  }

  records
}

pub fn run_in_time(shape: Str, records: [Record<Text>], rules: Rules = strict) -> Counts {
  limit = time_per_item * records.sum(record => 1 + record.references.size)
  started = Clock.monotonic()
  findings = count_in_time(limit, () => periods.validate(records, _ => rules).size)
    else panic("{shape}: validating took over {limit}")
  validated = Clock.monotonic()
  repairs = count_in_time(limit, () => periods.suggest_repairs(records, _ => rules).repairs.size)
    else panic("{shape}: planning took over {limit}")
  Console.print(
    "{shape}: validated in {validated - started}, planned in {Clock.monotonic() - validated}"
  )

  Counts { findings, repairs }
}

pub fn plan_within(
  shape: Str,
  records: [Record<Text>],
  rules: Rules,
  limits: tasks.Limits,
) -> Plan<Text> {
  started = Clock.monotonic()
  plan = tasks.isolated(limits, f: () => {
    cores.compute(() => periods.suggest_repairs(records, _ => rules)) else panic("it was canceled")
  }) catch tasks.StopReport(report) {
    panic("{shape}: {report}")
  }

  Console.print("{shape}: planned in {Clock.monotonic() - started}")
  plan
}

// Returns none if the time runs out. CPU time depends less on the machine's load than the clock's.
fn count_in_time(limit: Duration, count: pure fn() -> Int) -> Int? {
  limits = tasks.Limits { cpu: :total(limit) }
  tasks.isolated(limits, f: () => cores.compute(count)) catch tasks.StopReport(report) {
    if report.reason is not :cpu { panic("{report}") }
    none
  }
}
