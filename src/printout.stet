// What the command should print, byte for byte. Claims are stated in these terms, and none of it
// runs.
import ./blind { blind_runs }
import ./detector { Count, Rule, Tremor }
import ./plan { Plan }
import ./record { Record, Span }
import ./selection { Selection }
import ./single_pass { ended_by, open_at }

// The catalog of the record's first `covered` samples.
pub spec fn printout(rule: Rule, record: Record, covered: Size, selection: Selection) -> [u8] {
  ended = ended_by(rule, record, covered)
  open = open_at(rule, record, covered)
  blind = if selection.lists_blind { blind_runs(rule, record, covered) } else { [] }
  listing(ended, open, record.timeline.times, selection)
    + blind_listing(blind)
    + shortfall(covered, record.size())
}

// `times` has the time of each place.
pub spec fn listing(ended: [Tremor], open: Tremor?, times: [Size], selection: Selection) -> [u8] {
  plan = selection.owners
  listed = ended.filter(tremor => not is_too_short(tremor, times, selection.min_length))
  last = if open is some(tremor) { endless_line(tremor, "unfinished", times, plan) } else { [] }
  heading(plan) + listed.flat_map(tremor => ended_line(tremor, times, plan)) + last
}

// It's finished, and the time from its start to its end, both counted, is under `min_length`.
pub spec fn is_too_short(tremor: Tremor, times: [Size], min_length: Count) -> Bool {
  tremor.break_at is none
    and time_at(times, tremor.last_loud) < time_at(times, tremor.start) + min_length - 1
}

pub spec fn heading(plan: Plan?) -> [u8] {
  "start,end,peak_at,peak,status".bytes + if plan is none { "\n".bytes } else { ",chunk\n".bytes }
}

pub spec fn time_at(times: [Size], place: Size) -> Size { times.get(place) else 0 }

pub spec fn ended_line(tremor: Tremor, times: [Size], plan: Plan?) -> [u8] {
  if tremor.break_at is none {
    finished_line(tremor, times, plan)
  } else {
    endless_line(tremor, "interrupted", times, plan)
  }
}

pub spec fn finished_line(tremor: Tremor, times: [Size], plan: Plan?) -> [u8] {
  start = time_at(times, tremor.start)
  peak_at = time_at(times, tremor.peak.at)
  "{start},{time_at(times, tremor.last_loud)},{peak_at},{tremor.peak.sample},finished".bytes
    + chunk_column(start, plan)
    + ['\n']
}

pub spec fn endless_line(tremor: Tremor, status: Str, times: [Size], plan: Plan?) -> [u8] {
  start = time_at(times, tremor.start)
  "{start},,{time_at(times, tremor.peak.at)},{tremor.peak.sample},{status}".bytes
    + chunk_column(start, plan)
    + ['\n']
}

pub spec fn chunk_column(start: Size, plan: Plan?) -> [u8] {
  chunks = plan?.chunks else return []
  owner = chunks.first_where(chunk => chunk.span.from <= start < chunk.span.to) else return []
  ",{owner.span.from}..{owner.span.to}".bytes
}

pub spec fn blind_listing(runs: [Span]) -> [u8] {
  runs.flat_map(run => "# blind: {run.from}..{run.to}\n".bytes)
}

pub spec fn shortfall(covered: Int, size: Int) -> [u8] {
  if covered == size { return [] }
  "# incomplete: this covers only the first {covered} of {size} samples\n".bytes
}

pub spec fn as_bytes(lines: [Text]) -> [u8] { lines.flat_map(line => "{line}\n".bytes) }
