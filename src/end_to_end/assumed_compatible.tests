// The pairs of movements that share no stage and have no clearance, which come with every table.
import server/scenarios { CommandResult, run_command, write_file }
import ../main { with_tool }
import ../report { doubtful_lines }
import ../samples
import ./fixtures { crossing, csv_of, forgotten_clearance, notice }

test "movements that share no stage and have no clearance are pointed out" with scenarios {
  with_cyclists = """
    {crossing}
    vehicle bike min-green 1 warning 0
    vehicle tram min-green 1 warning 0
    clearance tram <-> walk 0
    stage ride: bike tram
    """

  with_tool(() => {
    expect run_command("", input: with_cyclists).stdout.contains("""

      Check that these don't conflict, since they share no stage and have no clearance
      road with bike, tram
      walk with bike

      Second by second
      """)
  })
}

test "--csv points out a clearance that was left out" with scenarios {
  expected = csv_of("second,stage,road,walk", [
    (5, "drive,GREEN,flash"),
    (5, "drive,GREEN,red"),
    (3, "cross,amber,GREEN"),
    (2, "cross,red,GREEN"),
  ])

  with_tool(() => {
    expect run_command(each("--csv", "--csv -"), input: forgotten_clearance)
      == CommandResult { stdout: expected, stderr: notice("standard input", "road with walk\n") }
  })
}

test "--csv names the file, and lists each movement's pairs on one line" with scenarios {
  mill = """
    cycle 20
    vehicle road min-green 5 warning 2
    vehicle side min-green 4 warning 2
    vehicle bikes min-green 3 warning 1
    pedestrian walk min-green 4 warning 2
    clearance road -> side 1
    clearance side -> road 1
    stage main weight 1 min-green 1: road
    stage minor weight 1 min-green 1: side bikes
    stage cross weight 1 min-green 1: walk
    """

  expected = csv_of("second,stage,road,side,bikes,walk", [
    (2, "main,GREEN,red,red,flash"),
    (5, "main,GREEN,red,red,red"),
    (2, "to minor,amber,red,GREEN,red"),
    (1, "to minor,red,red,GREEN,red"),
    (5, "minor,red,GREEN,GREEN,red"),
    (1, "cross,red,amber,amber,GREEN"),
    (1, "cross,red,amber,red,GREEN"),
    (3, "cross,red,red,red,GREEN"),
  ])

  pairs = "road with bikes, walk\nside with walk\nbikes with walk\n"
  with_tool(() => {
    write_file("mill.junction", mill)
    expect run_command("--csv mill.junction")
      == CommandResult { stdout: expected, stderr: notice("mill.junction", pairs) }
  })
}

test "a cycle that's too short gets no list of pairs" with scenarios {
  with_tool(() => {
    ran = run_command("--csv", input: forgotten_clearance.replace("cycle 15", "cycle 10"))
    expect (ran.exit_code, ran.stdout) == (1, "")
    expect ran.stderr.starts_with("stages: standard input: a cycle of 10 s is too short")
    expect ran.stderr.ends_with("in all, in one cycle\n")
  })
}

test "a table in either form comes with just the pairs that may lack a clearance" (seed: u32)
    with scenarios {
  sample = samples.draw(seed, most_stages: 7, most_movements: 8, longest: 5)
  text = sample.text.replace("cycle 1\n", "cycle {samples.least_cycle(sample.junction)}\n")
  pairs = doubtful_lines(sample.junction)
  with_tool(() => {
    review = run_command("", input: text)
    csv = run_command("--csv", input: text)
    expect (review.exit_code, csv.exit_code, review.stderr) == (0, 0, "")
    if pairs.is_empty() {
      expect not review.stdout.contains("no clearance")
      expect csv.stderr == ""
    } else {
      expect review.stdout.contains("no clearance\n{pairs}\nSecond by second")
      expect csv.stderr == notice("standard input", pairs)
    }
  })
}
