// The text that the command reads and writes.
import ./catalog { Catalog }
import ./detector { Tremor }
import ./record { Sample }

// A blank line isn't skipped, since a missing sample would shift every later time.
pub fn parse_sample(line: [u8]) -> Sample? { Sample.of(try line.trim().to_int()) }

const header = "start,end,peak_at,peak,status"

fn finished_row(tremor: Tremor) -> Text {
  "{tremor.start},{tremor.last_loud},{tremor.peak.at},{tremor.peak.sample},finished"
}

fn unfinished_row(tremor: Tremor) -> Text {
  "{tremor.start},,{tremor.peak.at},{tremor.peak.sample},unfinished"
}

// Returns the lines of a catalog in CSV.
pub fn catalog_lines(catalog: Catalog) -> List<Text> {
  var lines: List<Text> = [header]
  for tremor in catalog.ended { lines.push(finished_row(tremor)) }
  if catalog.frontier.open is some(tremor) { lines.push(unfinished_row(tremor)) }
  lines
}

test "a sample is one 32-bit integer" {
  expect parse_sample(" -2147483648 ") == -2_147_483_648 and parse_sample("+7") == 7
  expect parse_sample(each("", "2147483648", "1.5", "1 2", "x")) is none
}
