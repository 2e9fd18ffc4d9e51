// Returns the options that ask for this rule. The end-to-end tests use this and the next too.
pub fn rule_options(rule: Rule) -> Text {
  windows = "--short {rule.short} --long {rule.long} --floor {rule.floor}"
  "{windows} --trigger {rule.trigger} --release {rule.release} --quiet {rule.quiet}"
}

pub fn intake_options(intake: Intake) -> Text {
  center = if intake.center is some(size) { " --center {size}" } else { "" }
  "--flat {intake.flat} --bridge {intake.bridge}{center}"
}

// The scan command without its file, which only the real command line can name.
type Scan = scan(Detection, Cluster)

Scan is cli.Cli

fn parse(line: Str) -> (Detection, Cluster) {
  :scan(parsed_detection, parsed_cluster) = cli.parse<Scan>("tremors", "scan {line}".words().list())
  (parsed_detection, parsed_cluster)
}

fn detection(line: Str) -> Detection { parse(line).0 }

fn cluster(line: Str) -> Cluster { parse(line).1 }

test "every option of the detector reaches the rule" (rule: Rule) {
  expect detection(rule_options(rule)).rule() == rule
}

test "every option for the series reaches the record" (intake: Intake) {
  expect detection(intake_options(intake)).intake() == intake
}

test "every option of the cluster reaches the nodes" (config: Config) {
  line = """
    --workers {config.workers} --chunk {config.chunk_size} --block {config.block_size}
    --patience {config.patience}
    """
  expect cluster(line).config(config.rule) == config
}

test "every fault that's asked for reaches the simulation" (drawn: Conditions) {
  asked = Conditions {
    ..drawn,
    dead_workers: drawn.dead_workers % 1001,
    slow_workers: drawn.slow_workers % 1001,
  }

  // This is the fewest workers that are allowed, since all of them may be dead or slow.
  workers = max(max(asked.dead_workers, asked.slow_workers), 1)
  deadline = if asked.deadline is some(tick) { "--deadline {tick}" } else { "" }
  line = """
    --workers {workers} --seed {asked.seed} --loss {asked.link.loss}
    --duplicate {asked.link.duplication} --delay {asked.link.max_delay}
    --crashes {asked.reliability.crash_rate} --downtime {asked.reliability.max_downtime}
    --dead {asked.dead_workers} --slow {asked.slow_workers} --slowdown {asked.slowdown}
    {deadline} --give-up {asked.give_up}
    """
  expect cluster(line).conditions() == asked
}

test "the default rule is the one that README.md describes" {
  expect detection("").rule()
    == Rule { short: 100, long: 3000, floor: 1, trigger: 300, release: 150, quiet: 500 }
  expect detection("").intake() == Intake { flat: 500, bridge: 500, center: none }
}

test "an option may equal the one that limits it" {
  expect detection("--trigger 200 --release 200") succeeds
  expect cluster("--workers 3 --dead 3 --slow 3") succeeds
}
