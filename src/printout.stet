// What the command should print, byte for byte. Claims are stated in these terms, and none of it
// runs.
import ./detector { Rule, Tremor }
import ./plan { Plan }
import ./record { Sample }
import ./single_pass { ended_in, open_after }

// The catalog of the record's first `covered` samples. With a plan, each row names its chunk.
pub spec fn printout(rule: Rule, record: [Sample], covered: Size, plan: Plan?) -> [u8] {
  ended = ended_in(rule, record, 0, covered, none)
  listing(ended, open_after(rule, record, 0, covered, none), plan) + warning(covered, record.size)
}

pub spec fn listing(ended: [Tremor], open: Tremor?, plan: Plan?) -> [u8] {
  last = if open is some(tremor) { unfinished_line(tremor, plan) } else { [] }
  heading(plan) + ended.flat_map(tremor => finished_line(tremor, plan)) + last
}

pub spec fn heading(plan: Plan?) -> [u8] {
  "start,end,peak_at,peak,status".bytes + if plan is none { "\n".bytes } else { ",chunk\n".bytes }
}

pub spec fn finished_line(tremor: Tremor, plan: Plan?) -> [u8] {
  "{tremor.start},{tremor.last_loud},{tremor.peak.at},{tremor.peak.sample},finished".bytes
    + chunk_column(tremor, plan)
    + ['\n']
}

pub spec fn unfinished_line(tremor: Tremor, plan: Plan?) -> [u8] {
  "{tremor.start},,{tremor.peak.at},{tremor.peak.sample},unfinished".bytes
    + chunk_column(tremor, plan)
    + ['\n']
}

pub spec fn chunk_column(tremor: Tremor, plan: Plan?) -> [u8] {
  chunks = plan?.chunks else return []
  owner =
    chunks.first_where(chunk => chunk.span.from <= tremor.start < chunk.span.to) else return []
  ",{owner.span.from}..{owner.span.to}".bytes
}

pub spec fn warning(covered: Int, size: Int) -> [u8] {
  if covered == size { return [] }
  "# incomplete: this covers only the first {covered} of {size} samples\n".bytes
}

pub spec fn as_bytes(lines: [Text]) -> [u8] { lines.flat_map(line => "{line}\n".bytes) }
