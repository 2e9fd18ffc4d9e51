// The command line. A comment beside a field is its line in `--help`.
import cli
import ./detector { Count, Rule }

// Catalogs the tremors in a ground-motion record, which has one integer sample on each line.
pub type Command =
  | single(file: cli.FileOrDash, Detection)  // scan a record in one pass
  | make(Making)                             // print a made-up record

Command is cli.Cli

// The defaults suit 100 samples a second.
pub data Detection {
  short: Count = 100,    // samples in the short-term window
  long: Count = 3000,    // samples in the background window
  floor: Count = 1,      // lowest background level
  trigger: Count = 300,  // a tremor begins above this percentage of the background
  release: Count = 150,  // it stays loud above this percentage
  quiet: Count = 500,    // it ends after this many quiet samples in a row
} where release <= trigger, "--release is above --trigger"

pub fn Detection.rule(self) -> Rule {
  Rule {
    short: @short,
    long: @long,
    floor: @floor,
    trigger: @trigger,
    release: @release,
    quiet: @quiet,
  }
}

pub data Making {
  samples: Size = 1_000_000,  // how many samples to print
  seed: Int = 1,              // the same seed gives the same record
}
