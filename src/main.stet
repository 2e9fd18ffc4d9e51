// The `tremors` command. This is the only module that reads or writes anything.
import cli
import io
import system
import ./catalog { Catalog }
import ./detector { Rule }
import ./formats
import ./options { Cluster, Command, Detection, Making, Reporting }
import ./plan { Plan }
import ./printout { as_bytes, printout }
import ./record { Intake, Record }
import ./recorder { Recorder, is_record_of }
import ./selection { Selection }
import ./simulation { Outcome, Simulation }
import ./volcano { Volcano }

type Failure = unreadable(Text) | not_a_sample(line_number: Int) | output_lost(Text)

fn read_record(path: Path?, intake: Intake) -> Frozen<Record> {
  claim if succeeds { result.intake == intake }
  claim if succeeds {
    any Recorder.finish(given) returned _ { is_record_of(result, given.lines) }
  }

  var recorder = Recorder(intake)
  io.reader_or_stdin(path).each_line(line => {
    reading = formats.parse_reading(line) catch _ { fail Failure.not_a_sample(recorder.size() + 1) }
    recorder.push(reading)
  }) catch io.Error(e) {
    fail Failure.unreadable("{e}")
  }

  Frozen.of(recorder.finish())
}

fn print_lines(lines: [Text]) {
  claim if succeeds { io.printed() == as_bytes(lines) }

  io.with_stdout(add => for line in lines { add("{line}\n") }) catch e {
    fail Failure.output_lost("{e}")
  }
}

fn print_made_up_record(making: Making) {
  var source = Volcano(making.seed)
  io.with_stdout(add => for _ in 0..making.samples { add("{source.next_sample()}\n") }) catch e {
    fail Failure.output_lost("{e}")
  }
}

fn print_notices(notices: [Text]) {
  for notice in notices { io.print_error(notice) }
}

// Prints a catalog, and then says on standard error what it leaves out and may hide.
fn print_catalog(rule: Rule, record: Record, catalog: Catalog, selection: Selection) {
  proved require catalog.matches_single_pass(rule, record)
  claim if succeeds {
    io.printed() == printout(rule, record, catalog.frontier.at, selection)
  }

  print_lines(formats.catalog_lines(rule, record, catalog, selection))
  print_notices(formats.catalog_notices(rule, record.timeline, catalog, selection.min_length))
}

// What `single` has to print.
spec fn whole_printout(record: Record, detection: Detection) -> [u8] {
  selection = Selection {
    min_length: detection.min_length,
    lists_blind: detection.blind,
    owners: none,
  }

  printout(detection.rule(), record, record.size(), selection)
}

fn single(record: Frozen<Record>, detection: Detection) {
  claim if succeeds { io.printed() == whole_printout(record, detection) }

  print_notices(formats.record_notices(record))
  var whole = Catalog()
  whole.consider(detection.rule().scan_whole(record))
  print_catalog(detection.rule(), record, whole, detection.selection())
}

// Returns the simulation as it was when it stopped, and why it did.
fn run_workers(
  record: Frozen<Record>,
  detection: Detection,
  cluster: Cluster,
  reporting: Reporting,
) -> (Simulation, Outcome) {
  var simulation = Simulation(record, cluster.config(detection.rule()), cluster.conditions())
  outcome = if reporting.log {
    simulation.run_and_tell((now, news) => {
      line = formats.log_line(now, news, record.timeline, detection.min_length) else return
      io.print_error(line)
    })
  } else {
    simulation.run()
  }

  (simulation, outcome)
}

// The workers were run on this record, and what's printed is its catalog as far as they got. The
// exit code is 0 only if that's the whole way.
spec fn has_scanned(
  record: Record,
  detection: Detection,
  reporting: Reporting,
  exit_code: u8,
) -> Bool {
  any run_workers returned (stopped, _) {
    covered = stopped.post.catalog.frontier.at
    selection = Selection {
      min_length: detection.min_length,
      lists_blind: detection.blind,
      owners: if reporting.owners { stopped.post.plan } else { none },
    }

    identical(stopped.record, record)
      and stopped.config.rule == detection.rule()
      and io.printed() == printout(detection.rule(), record, covered, selection)
      and exit_code == if covered == record.size() { 0 } else { 1 }
  }
}

// Returns the exit code.
fn scan(
  record: Frozen<Record>,
  detection: Detection,
  cluster: Cluster,
  reporting: Reporting,
) -> u8 {
  claim if succeeds { has_scanned(record, detection, reporting, result) }

  print_notices(formats.record_notices(record))
  (simulation, outcome) = run_workers(record, detection, cluster, reporting)
  owners: read Plan? = if reporting.owners { simulation.post.plan } else { none }
  print_catalog(detection.rule(), record, simulation.post.catalog, detection.selection(owners))
  io.print_error(formats.summary(simulation, outcome))

  if outcome is :complete { 0 } else { 1 }
}

// Returns the exit code.
fn run(command: Command) -> u8 {
  claim if succeeds and command is :single(_, detection) {
    any read_record returned record {
      record.intake == detection.intake() and io.printed() == whole_printout(record, detection)
    }
  }

  // Any scan is of the record that was read. Without `--owners`, one that exits with 0 has printed
  // the same bytes as `single` would.
  claim if succeeds and command is :scan(_, detection, _, reporting) {
    any read_record returned record {
      record.intake == detection.intake()
        and has_scanned(record, detection, reporting, result)
        and if result == 0 and not reporting.owners {
          io.printed() == whole_printout(record, detection)
        }
    }
  }

  match command {
    :scan(file, detection, cluster, reporting) =>
      scan(read_record(file.path(), detection.intake()), detection, cluster, reporting)
    :single(file, detection) => {
      single(read_record(file.path(), detection.intake()), detection)
      0
    }
    :make(making) => {
      print_made_up_record(making)
      0
    }
  }
}

fn report(exit_code: u8, message: Str) -> u8 {
  io.report(exit_code, "tremors: {system.unquoted_line(message)}")
}

fn main() -> u8 {
  command = cli.read<Command>("tremors") catch e { return cli.report(e) }
  run(command) catch failure {
    match failure {
      :unreadable(reason) => report(2, reason)
      :not_a_sample(line_number) => report(2, "line {line_number} isn't a 32-bit integer")
      :output_lost(reason) => report(3, "the output is incomplete: {reason}")
    }
  }
}
