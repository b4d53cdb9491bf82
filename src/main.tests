// These tests run the real main on a simulated machine.
import server/scenarios { CommandResult, read_file, run_command }

const barn = """
  stake: 2,0
  rope: 7
  building Barn: 0,0 6,0 6,4 0,4
  bed Roses: 9,4 10,4 10,6 9,6
  """

fn with_tool(scene: fn()) {
  scenarios.run(main, autostart: false, files: [("barn.txt", barn)], scene)
}

test "reads a file or standard input" with scenarios {
  with_tool(() => {
    expect run_command("barn.txt").stderr.starts_with("The goat is on 7 m of rope, staked at 2,0.")
    expect run_command("-", input: barn) == run_command("barn.txt")
  })
}

test "saves the picture and prints the report, or prints both apart" with scenarios {
  with_tool(() => {
    printed = run_command("barn.txt")
    expect printed.stdout.starts_with("<svg") and printed.stdout.ends_with("</svg>\n")
    expect run_command("barn.txt -o barn.svg") == CommandResult { stdout: printed.stderr }
    expect read_file("barn.svg") == printed.stdout
  })
}

test "the user can choose how long the animation lasts" with scenarios {
  with_tool(() => {
    expect run_command("barn.txt --seconds 12").stdout.contains(`dur="12.00s"`)
    expect run_command("barn.txt --seconds 0").exit_code == 2
  })
}

test "the picture never replaces the field" with scenarios {
  with_tool(() => {
    expect run_command("barn.txt -o ./barn.txt")
      == CommandResult { exit_code: 2, stderr: "goat: --out is the field's own file\n" }
    expect read_file("barn.txt") == barn
  })
}

test "the suggested rope makes the garden safe" with scenarios {
  with_tool(() => {
    expect run_command("barn.txt --rope 9").stderr
      .ends_with("is not safe. A rope of 8.99 m spares every bed.\n")
    expect run_command("barn.txt --rope 8.99").stderr.contains("The garden is safe.")
    expect run_command("barn.txt --corners").stderr.contains("release Barn at 6,0")
  })
}

test "without a plan, a paddock of any size changes nothing" with scenarios {
  with_tool(() => {
    for paddock in ["paddock: 1,-1 3,-1 2,1\n", "paddock: 0,0 500,0 0,500\n"] {
      expect run_command("-", input: paddock + barn) == run_command("barn.txt")
    }
  })
}

test "each kind of trouble has its exit code" with scenarios {
  with_tool(() => {
    expect run_command("-", input: "rope: 1\nrope: 2")
      == CommandResult { exit_code: 1, stderr: "goat: line 2: there's a rope already\n" }
    expect run_command("-", input: "")
      == CommandResult { exit_code: 1, stderr: "goat: there's no stake\n" }
    expect run_command("x")
      == CommandResult { exit_code: 2, stderr: "goat: \"x\": no such file or folder\n" }
    expect run_command("barn.txt --rope 0") == CommandResult {
      exit_code: 2,
      stderr: "goat: --rope takes metres, from 0.001 to 1000000\n",
    }

    expect run_command("barn.txt -o no/such.svg").exit_code == 3
    expect run_command("").exit_code == 2
    expect run_command("--help").stdout.contains("usage")
  })
}
