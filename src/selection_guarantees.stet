// What a reader can count on when short tremors are left out.
import ./blind { blind_runs }
import ./detector { Count, Rule, Tremor }
import ./guarantees { ended_tremors_are_right, is_quiet_until }
import ./plan { Plan }
import ./printout {
  blind_listing, ended_line, endless_line, heading, is_too_short, printout, shortfall,
}
import ./record { Record }
import ./selection { Selection }
import ./single_pass { ended_by, open_at, scans_join }

spec fn line_if_kept(tremor: Tremor, times: [Size], plan: Plan?, min_length: Count) -> [u8] {
  if is_too_short(tremor, times, min_length) { [] } else { ended_line(tremor, times, plan) }
}

// By default every tremor is listed. `--min-length` takes whole rows out of that, and every other
// line stays as it was, and in the same order.
pub proof fn leaving_out_changes_no_other_line(
  rule: Rule,
  record: Record,
  covered: Size,
  selection: Selection,
) {
  spec plan = selection.owners
  spec min_length = selection.min_length
  spec times = record.timeline.times
  spec ended = ended_by(rule, record, covered)
  spec all_rows = ended.flat_map(tremor => ended_line(tremor, times, plan))
  spec kept_rows = ended.flat_map(tremor => line_if_kept(tremor, times, plan, min_length))
  spec last_row = if open_at(rule, record, covered) is some(tremor) {
    endless_line(tremor, "unfinished", times, plan)
  } else {
    []
  }

  spec blind = if selection.lists_blind { blind_runs(rule, record, covered) } else { [] }
  spec rest = last_row + blind_listing(blind) + shortfall(covered, record.size())
  claim printout(rule, record, covered, Selection { ..selection, min_length: 1 })
    == heading(plan) + all_rows + rest
  claim printout(rule, record, covered, selection) == heading(plan) + kept_rows + rest

  ended_tremors_are_right(rule, record.series(), record.timeline.places_before(covered))
  prove ended.filter(tremor => not is_too_short(tremor, times, 1)) == ended
  rows_are_kept_one_by_one(ended, times, plan, min_length)
}

proof fn rows_are_kept_one_by_one(ended: [Tremor], times: [Size], plan: Plan?, min_length: Count) {
  spec kept = ended.filter(tremor => not is_too_short(tremor, times, min_length))
  claim kept.flat_map(tremor => ended_line(tremor, times, plan))
    == ended.flat_map(tremor => line_if_kept(tremor, times, plan, min_length))

  if ended.size > 0 {
    rows_are_kept_one_by_one(ended[..ended.size - 1], times, plan, min_length)
  }
}

// No tremor is lost for only seeming short, because a gap or the end of a scan hid the rest of it.
// One that's left out was seen to stay quiet, and is just as short in the whole record's catalog.
pub proof fn a_tremor_is_only_left_out_once_it_is_over(
  rule: Rule,
  record: Record,
  covered: Size,
  min_length: Count,
) {
  require covered <= record.size()

  spec places = record.timeline.places_before(covered)
  claim every tremor in ended_by(rule, record, covered) {
    if is_too_short(tremor, record.timeline.times, min_length) {
      tremor.last_loud + rule.quiet < places
        and is_quiet_until(tremor, rule, record.series(), tremor.last_loud + rule.quiet + 1)
        and ended_by(rule, record, record.size()).has(tremor)
    }
  }

  ended_tremors_are_right(rule, record.series(), places)
  scans_join(
    rule,
    record.series(),
    places,
    record.timeline.places_before(record.size()),
    open_at(rule, record, covered),
  )
}
