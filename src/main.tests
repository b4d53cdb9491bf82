// These tests run the real main on a simulated machine.
import server/scenarios { CommandResult, read_file, run_command }

const barn = """
  stake: 2,0
  rope: 7
  building Barn: 0,0 6,0 6,4 0,4
  bed Roses: 9,4 10,4 10,6 9,6
  """

fn with_tool(scene: fn()) {
  scenarios.run(main, autostart: false, files: [("barn.txt", barn)], scene)
}

test "reads a file or standard input" with scenarios {
  with_tool(() => {
    expect run_command("barn.txt").stderr.starts_with("The goat is on 7 m of rope, staked at 2,0.")
    expect run_command("-", input: barn) == run_command("barn.txt")
  })
}

test "saves the picture and prints the report, or prints both apart" with scenarios {
  with_tool(() => {
    printed = run_command("barn.txt")
    expect printed.stdout.starts_with("<svg") and printed.stdout.ends_with("</svg>\n")
    expect run_command("barn.txt -o barn.svg") == CommandResult { stdout: printed.stderr }
    expect read_file("barn.svg") == printed.stdout
  })
}

test "the user can choose how long the animation lasts" with scenarios {
  with_tool(() => {
    expect run_command("barn.txt --seconds 12").stdout.contains(`dur="12.00s"`)
    expect run_command("barn.txt --seconds 0").exit_code == 2
  })
}

test "the picture never replaces the field" with scenarios {
  with_tool(() => {
    expect run_command("barn.txt -o ./barn.txt")
      == CommandResult { exit_code: 2, stderr: "goat: --out is the field's own file\n" }
    expect read_file("barn.txt") == barn
  })
}

test "the suggested rope makes the garden safe" with scenarios {
  with_tool(() => {
    expect run_command("barn.txt --rope 9").stderr
      .ends_with("is not safe. A rope of 8.99 m spares every bed.\n")
    expect run_command("barn.txt --rope 8.99").stderr.contains("The garden is safe.")
    expect run_command("barn.txt --corners").stderr.contains("release Barn at 6,0")
  })
}

test "without a plan, a paddock of any size changes nothing" with scenarios {
  with_tool(() => {
    for paddock in ["paddock: 1,-1 3,-1 2,1\n", "paddock: 0,0 500,0 0,500\n"] {
      expect run_command("-", input: paddock + barn) == run_command("barn.txt")
    }
  })
}

test "a paddock stops neither the rope nor the goat" with scenarios {
  field = "stake: 0,0\nrope: 5\npaddock: -1,-1 1,-1 1,1 -1,1\nbed Roses: 4,0 6,0 6,2\n"
  expected = """
    The goat is on 5 m of rope, staked at 0,0. It grazes about 78.540 m².

    Going anticlockwise, it walks right round the stake, and the rope catches on nothing.
    Going clockwise, it walks right round the stake, and the rope catches on nothing.

    Roses: IN REACH, 4 m from the stake by the shortest way.
    The garden is not safe. A rope of 3.99 m spares every bed.

    """
  with_tool(() => {
    expect run_command("- -o goat.svg", input: field) == CommandResult { stdout: expected }
  })
}

const home = """
  stake: 0,0
  rope: 30
  paddock Home: -6,-3 6,-3 6,3 -6,3
  building Barn: 1,-2 3,-2 3,3 1,3
  bed Beans: 3,1 5,1 5,3 3,3
  """

test "a plan replaces the report and the picture, and follows --rope and --seconds" with scenarios {
  with_tool(() => {
    command = "- --plan 1 --rope 4.5 --seconds 12"
    printed = run_command(command, input: home)
    expect printed.stderr.lines() == [
      "Stake 1: -2,0 on 4.5 m of rope grazes 43 m² of fresh grass.",
      "The plan grazes 43 of the paddock's 58 m².",
    ]

    expect printed.stdout.contains(`id="paddock"`) and printed.stdout.contains(`dur="12.00s"`)
    expect run_command("{command} -o plan.svg", input: home)
      == CommandResult { stdout: printed.stderr }
    expect read_file("plan.svg") == printed.stdout
    expect run_command("- --plan 2 --rope 0.7", input: home).exit_code == 0
  })
}

test "each stake and rope that a plan prints is accepted and safe on its own" with scenarios {
  with_tool(() => {
    lines = run_command("- --plan 9", input: home).stderr
    for line in lines.lines() {
      ["Stake", _, at, "on", rope, ..] = line.words().list()[..] else continue
      alone = run_command("- --rope {rope}", input: home.replace("stake: 0,0", "stake: {at}"))
      expect alone.exit_code == 0 and alone.stderr.contains("The garden is safe.")
    }
  })
}

test "a plan needs a small enough paddock, a whole number and no --corners" with scenarios {
  with_tool(() => {
    for paddock in ["", "paddock: 0,0 100.001,0 0,4\n"] {
      refused = run_command("- -o plan.svg --plan 1", input: "stake: 0,0\nrope: 5\n" + paddock)
      expect refused.exit_code == 1 and refused.stdout == "" and refused.stderr.contains("paddock")
    }

    for words in ["0", "-1", "1.5", "two", "", "2 --corners"] {
      refused = run_command("- -o plan.svg --plan {words}", input: home)
      expect refused.exit_code == 2 and refused.stdout == ""
    }

    expect read_file("plan.svg") is none
  })
}

const smallholding: Str = embed "../examples/smallholding.txt"

test "--step changes the suggested rope in the report and the picture, and no more" with scenarios {
  with_tool(() => {
    usual = run_command("-", input: smallholding)
    (exact, round) = ("A rope of 9.61 m", "A rope of 9.5 m")
    expect usual.stdout.contains(exact) and usual.stderr.contains(exact)
    expect run_command("- --step 0.5", input: smallholding) == CommandResult {
      stdout: usual.stdout.replace(exact, round),
      stderr: usual.stderr.replace(exact, round),
    }
  })
}

test "--step rounds neither --rope nor a bed's distance" with scenarios {
  field = "stake: 0,0\nrope: 9\nbed Roses: 4.26,-1 6,-1 6,1 4.26,1\n"
  expected = """
    The goat is on 4.13 m of rope, staked at 0,0. It grazes about 53.586 m².

    Going anticlockwise, it walks right round the stake, and the rope catches on nothing.
    Going clockwise, it walks right round the stake, and the rope catches on nothing.

    Roses: out of reach, 4.26 m from the stake by the shortest way.
    The garden is safe. A rope of 4 m spares every bed.

    """
  with_tool(() => {
    expect run_command("- -o goat.svg --step 0.5 --rope 4.13", input: field)
      == CommandResult { stdout: expected }
  })
}

test "--step may leave no room for a rope, and leaves advice with no length alone" with scenarios {
  with_tool(() => {
    near = "stake: 0,0\nrope: 2\nbed Roses: 0.3,-1 2,-1 2,1 0.3,1\n"
    expect run_command("- --step 1", input: near).stderr
      == run_command("-", input: near).stderr.replace(
        "A rope of 0.29 m spares every bed.",
        "Move the stake: there's no room for a rope between it and a bed.",
      )

    open = "stake: 0,0\nrope: 3.3\n"
    expect run_command("- --step 2", input: open) == run_command("-", input: open)
  })
}

test "a plan is chosen and drawn on its round ropes" with scenarios {
  field = "stake: 0,0\nrope: 20\npaddock: 0,0 3,0 3,6 0,6\nbed Beans: 3.2,-1 5,-1 5,7 3.2,7\n"
  with_tool(() => {
    stepped = run_command("- --plan 2 --step 0.5", input: field)
    expect stepped.stdout.contains(">0,3 on 3 m of rope: 16 m² fresh<")
    expect stepped == run_command("- --plan 2 --rope 3", input: field)
  })
}

test "a round rope is the step below a bed that's a millimetre past a knot" with scenarios {
  field = "stake: 0,0\nrope: 3\nbed Roses: 4.001,-1 6,-1 6,1 4.001,1\n"
  expected = """
    The goat is on 3 m of rope, staked at 0,0. It grazes about 28.274 m².

    Going anticlockwise, it walks right round the stake, and the rope catches on nothing.
    Going clockwise, it walks right round the stake, and the rope catches on nothing.

    Roses: out of reach, 4 m from the stake by the shortest way.
    The garden is safe. A rope of 3.5 m spares every bed.

    """
  with_tool(() => {
    expect run_command("- -o goat.svg --step 0.5", input: field)
      == CommandResult { stdout: expected }
  })
}

test "so is a planned rope" with scenarios {
  field = "stake: 0,0\nrope: 20\npaddock: 0,0 3,0 3,6 0,6\nbed Beans: 3.002,-1 5,-1 5,7 3.002,7\n"
  expected = """
    Stake 1: 0,2 on 2.5 m of rope grazes 8 m² of fresh grass.
    Stake 2: 0,4 on 2.5 m of rope grazes 4 m² of fresh grass.
    No fresh grass is left in safe reach.
    The plan grazes 12 of the paddock's 18 m².

    """
  with_tool(() => {
    expect run_command("- -o goat.svg --plan 3 --step 0.5", input: field)
      == CommandResult { stdout: expected }
  })
}

test "a step of a centimetre changes nothing" with scenarios {
  with_tool(() => {
    for command in ["-", "- --plan 9"] {
      expect run_command("{command} --step 0.01", input: home) == run_command(command, input: home)
    }
  })
}

test "a step is whole centimetres, from 0.01 to 100 m" with scenarios {
  with_tool(() => {
    for word in ["0.125", "0", "0.005", "-0.5", "100.01", "1e30", "half", ""] {
      refused = run_command("barn.txt -o barn.svg --step {word}")
      expect refused.exit_code == 2 and refused.stdout == "" and refused.stderr.contains("--step")
    }

    expect read_file("barn.svg") is none
    for word in ["0.03", "0.500", "100"] {
      expect run_command("barn.txt --step {word}").exit_code == 0
    }

    expect run_command("--help").stdout.contains("--step METRES")
  })
}

test "each kind of trouble has its exit code" with scenarios {
  with_tool(() => {
    expect run_command("-", input: "rope: 1\nrope: 2")
      == CommandResult { exit_code: 1, stderr: "goat: line 2: there's a rope already\n" }
    expect run_command("-", input: "")
      == CommandResult { exit_code: 1, stderr: "goat: there's no stake\n" }
    expect run_command("x")
      == CommandResult { exit_code: 2, stderr: "goat: \"x\": no such file or folder\n" }
    expect run_command("barn.txt --rope 0") == CommandResult {
      exit_code: 2,
      stderr: "goat: --rope takes metres, from 0.001 to 1000000\n",
    }

    expect run_command("barn.txt -o no/such.svg").exit_code == 3
    expect run_command("").exit_code == 2
    expect run_command("--help").stdout.contains("usage")
  })
}
