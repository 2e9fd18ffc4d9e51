// The command line. A comment beside a field is its line in `--help`.
import cli
import ./detector { Count, Rule }
import ./machine { CrashRate, Reliability }
import ./network { Link, Percent }
import ./plan { Plan }
import ./protocol { Config, WorkerCount }
import ./record { Bridge, Intake }
import ./selection { Selection }
import ./simulation { Conditions }

// Catalogs the tremors in a ground-motion record, which has one integer or NaN on each line.
pub type Command =
  // scan a record with simulated workers
  | scan(file: cli.FileOrDash, Detection, Cluster, Reporting)
  | single(file: cli.FileOrDash, Detection)  // scan a record in one pass
  | make(Making)                             // print a made-up record

Command is cli.Cli

// The defaults suit 100 samples a second.
pub data Detection {
  short: Count = 100,     // samples in the short-term window
  long: Count = 3000,     // samples in the background window
  floor: Count = 1,       // lowest background level
  trigger: Count = 300,   // a tremor begins above this percentage of the background
  release: Count = 150,   // it stays loud above this percentage
  quiet: Count = 500,     // it ends after this many quiet samples in a row
  bridge: Bridge = 500,   // a gap of more missing samples than this is a break
  flat: Count = 500,      // more lines in a row than this with the same number are missing
  center: Count?,         // take from each sample the mean of this many before it
  min_length: Count = 1,  // leave out a finished tremor that lasts fewer samples than this
  blind: Bool,            // list the times at which no tremor could have been seen to begin
} where release <= trigger, "--release is above --trigger"

pub fn Detection.rule(self) -> Rule {
  Rule {
    short: @short,
    long: @long,
    floor: @floor,
    trigger: @trigger,
    release: @release,
    quiet: @quiet,
  }
}

pub fn Detection.intake(self) -> Intake {
  // The claims on `run` call this, so they'd share a slip in it.
  claim result.flat == @flat and result.bridge == @bridge and result.center == @center

  Intake { flat: @flat, bridge: @bridge, center: @center }
}

pub fn Detection.selection(self, owners: read Plan? = none) -> Selection {
  Selection { min_length: @min_length, lists_blind: @blind, owners }
}

pub data Cluster {
  workers: WorkerCount = 4,  // how many workers
  chunk: Count = 60_000,     // samples that are handed out at a time
  block: Count = 1000,       // samples that a worker scans in one step
  patience: Count = 200,     // ticks before a worker offers to split its chunk
  slow: Size = 1,            // how many workers are slow
  slowdown: Count = 10,      // how many times slower they are
  seed: Int = 1,             // the same seed gives the same faults
  loss: Percent = 10,        // percentage of messages that are lost
  duplicate: Percent = 5,    // percentage of the rest that arrive twice
  delay: Count = 3,          // most ticks that a message takes
  crashes: CrashRate = 10,   // how often each machine crashes in 10,000 ticks
  downtime: Count = 150,     // most ticks that a restart takes
  dead: Size = 0,            // how many workers stop for good
  deadline: Size?,           // stop at this tick
  give_up: Count = 100_000,  // stop if the catalog stands still for this many ticks
} where dead <= workers, "--dead is above --workers", slow <= workers, "--slow is above --workers"

pub fn Cluster.config(self, rule: Rule) -> Config {
  Config { rule, workers: @workers, chunk_size: @chunk, block_size: @block, patience: @patience }
}

pub fn Cluster.conditions(self) -> Conditions {
  Conditions {
    seed: @seed,
    link: Link { loss: @loss, duplication: @duplicate, max_delay: @delay },
    reliability: Reliability { crash_rate: @crashes, max_downtime: @downtime },
    dead_workers: @dead,
    slow_workers: @slow,
    slowdown: @slowdown,
    deadline: @deadline,
    give_up: @give_up,
  }
}

pub data Reporting {
  owners: Bool,  // add a column for the chunk that each tremor belongs to
  log: Bool,     // tell the story of the run on standard error
}

pub data Making {
  samples: Size = 1_000_000,  // how many samples to print
  seed: Int = 1,              // the same seed gives the same record
}
