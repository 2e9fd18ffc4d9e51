// `--center`.
import server/scenarios
import /src/main { gap_options, level, rows, single_and_scan, with_tool }
import /src/record { Reading }

test "--center finds a tremor on an offset, and none in a jump across a break" with scenarios {
  with_tool(() => {
    noise: List<Reading> = [-1000, -1001, -1000, -1001, -1000, -1001]
    record = noise + [-980, -1001] + noise[..5] + level(none, 1) + level(7000, 8)
    command = "{each(single_and_scan("--chunk 3 --block 2"))} {gap_options} --bridge 0"
    expect rows("{command} --center 2", record) == ["6,9,6,21,finished"]
    expect rows(command, record) == []
  })
}

test "a centered peak may need more than 32 bits" with scenarios {
  with_tool(() => {
    command = "{each(single_and_scan())} {gap_options} --center 1000"
    lowest: Reading = -2_147_483_648
    highest: Reading = 2_147_483_647
    expect rows(command, level(lowest, 6) + [none, highest]) == ["7,,7,4294967295,unfinished"]
    expect rows(command, level(highest, 6) + [none, lowest]) == ["7,,7,-4294967295,unfinished"]
  })
}
