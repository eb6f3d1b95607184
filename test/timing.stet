// Times the two calls for the scripts, and stops one that takes too long for its input.

import cores
import periods { Period, Record, Rules, suggest_repairs, validate }
import tasks { Limits }

pub const strict = Rules { continuous: true, no_overlap: true }
pub const strict_and_ended = Rules { ..strict, replaced_stay_ended: true }

// The CPU time that a call may take for each record and each reference. It's about five times what
// the slowest shape needs, and well under what a quadratic method needs at the scripts' sizes.
const time_per_item = 100us

pub data Counts { findings: Int, repairs: Int }

pub fn record(key: Int, start: Int, end: Int, targets: [Int]) -> Record<Text> {
  Record {
    key: "key {key}",
    period: Period { start, end },
    references: targets.map(n => "key {n}"),
  }
}

// Which records a closed period is locked on.
pub type Closing = all_records | unreferenced

pub fn closed(
  take records: List<Record<Text>>,
  closing: Closing,
  lock: Period,
) -> List<Record<Text>> {
  targets = Set.of(records.flat_map(record => record.references))
  for edit record in records {
    if closing == :all_records or not targets.has(record.key) { record.locks.push(lock) }
  }

  records
}

// Makes both calls, each within a time that goes by the input's size.
pub fn validate_and_plan(shape: Str, records: [Record<Text>], rules: Rules = strict) -> Counts {
  items = records.sum(record => 1 + record.references.size)
  limits = Limits { cpu: :total(time_per_item * items) }
  findings = run_within("{shape}: validating", limits, () => validate(records, _ => rules).size)
  repairs =
    run_within("{shape}: planning", limits, () => suggest_repairs(records, _ => rules).repairs.size)
  Counts { findings, repairs }
}

// Prints how long the work took, and panics if it goes over a limit. The limits are on CPU time,
// which depends less on the machine's load than the clock's does.
pub fn run_within<R: Copy + Owned>(title: Str, limits: Limits, work: pure fn() -> R) -> R {
  started = Clock.monotonic()
  answer = tasks.isolated(limits, f: () => {
    cores.compute(work) else panic("it was canceled")
  }) catch tasks.StopReport(report) {
    panic("{title}: {report}")
  }

  Console.print("{title} took {Clock.monotonic() - started}")
  answer
}
