// Dead, stuck and slow workers, and what the log and the summary say of a run.
import server/scenarios { run_command }
import /src/main {
  faultless, level, rows, short_options, tiny_options, two_tremors_catalog, with_tool,
}
import /src/record { Reading }

fn two_quakes() -> List<Reading> {
  level(10, 11) + [70, -60, 30] + level(10, 16) + [20, -200, 90] + level(10, 15)
}

const two_quakes_rows: List<Text> = ["12,15,11,70,finished", "31,35,31,-200,finished"]
const small_chunks = "scan - {short_options} --chunk 4 --block 2 --crashes 0"

test "the workers that are asked to die do, and with none left the scan gives up" with scenarios {
  with_tool(() => {
    command = "scan record {tiny_options} --workers 3 --slow 3 --slowdown 100 --give-up 5000 --log"
    dead = each(0..=3)
    run = run_command("{command} --dead {dead}")
    for id in 0..3 {
      expect run.stderr.contains(": worker {id} died\n") == (id < dead)
    }

    if dead < 3 {
      expect run.exit_code == 0 and run.stdout == two_tremors_catalog
    } else {
      expect run.exit_code == 1 and run.stderr.contains("gave up at tick 5000\n")
    }
  })
}

test "a stuck worker doesn't stop the scan" with scenarios {
  with_tool(() => {
    expect rows("{small_chunks} --slowdown 1000000000", two_quakes()) == two_quakes_rows
  })
}

test "a scan finishes even if every worker is slow, or there's only one" with scenarios {
  with_tool(() => {
    workers = each(1, 3)
    expect rows("{small_chunks} --workers {workers} --slow {workers} --slowdown 5000", two_quakes())
      == two_quakes_rows
  })
}

test "the log follows a tremor from worker to worker" with scenarios {
  with_tool(() => {
    run = run_command("scan record {tiny_options} {faultless} --slow 0 --workers 2 --chunk 6 --log")
    expect run.stdout == two_tremors_catalog
    expect run.stderr.lines()[..4] == [
      "tick 2: worker 0 is given 0..6",
      "tick 2: worker 1 is given 6..11",
      "tick 10: worker 1 is handed the tremor from 2, still open at 6",
      "tick 14: the post publishes the tremor from 2 to 4",
    ]
  })
}

test "the log tells of each chunk that's moved for standing still" with scenarios {
  with_tool(() => {
    run = run_command(
      "scan record {tiny_options} {faultless} --workers 2 --chunk 6 --slowdown 100000 --log"
    )
    expect run.stdout == two_tremors_catalog
    expect run.stderr.lines().filter(line => line.contains("still") and not line.contains("handed"))
      == [
        "tick 214: worker 0 also tries 6..11, which is standing still",
        "tick 222: worker 0 takes over 6..11 from a worker that stood still",
      ]

    expect run.stderr.contains(" 1 reassigned\n")
  })
}

test "the summary counts what happened" with scenarios {
  with_tool(() => {
    // Each of the two workers asks for work at ticks 1, 5 and 9, and the post answers every copy.
    command = "scan record --workers 2 --chunk 4 --delay 1 --crashes 0"
    expect run_command("{command} --loss 100 --deadline 9").stderr.lines() == [
      "reached the deadline at tick 9",
      "chunks: 0 in all, 0 split off, 0 reassigned",
      "messages: 6 sent, 6 lost, 0 repeated",
      "restarts: 0",
    ]

    expect run_command("{command} --loss 0 --duplicate 100 --deadline 2").stderr.lines()[1..3]
      == ["chunks: 2 in all, 0 split off, 0 reassigned", "messages: 6 sent, 0 lost, 6 repeated"]
  })
}
