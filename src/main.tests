// These tests run the real main on a simulated machine.
import server/scenarios { CommandResult, read_file, run_command, write_file }

const barn = """
  stake: 2,0
  rope: 7
  building Barn: 0,0 6,0 6,4 0,4
  bed Roses: 9,4 10,4 10,6 9,6
  """

fn with_tool(scene: fn()) {
  scenarios.run(main, autostart: false, files: [("barn.txt", barn)], scene)
}

// Reads the field from a file, and saves its picture as goat.svg.
fn run_on(field: Str, options: Str = "") -> CommandResult {
  write_file("field.txt", field)
  run_command("field.txt -o goat.svg {options}")
}

test "reads a file or standard input" with scenarios {
  with_tool(() => {
    expect run_command("barn.txt").stderr.starts_with("The goat is on 7 m of rope, staked at 2,0.")
    expect run_command("-", input: barn) == run_command("barn.txt")
  })
}

test "saves the picture and prints the report, or prints both apart" with scenarios {
  with_tool(() => {
    printed = run_command("barn.txt")
    expect printed.stdout.starts_with("<svg") and printed.stdout.ends_with("</svg>\n")
    expect run_command("barn.txt -o barn.svg") == CommandResult { stdout: printed.stderr }
    expect read_file("barn.svg") == printed.stdout
  })
}

test "the user can choose how long the animation lasts" with scenarios {
  with_tool(() => {
    expect run_command("barn.txt --seconds 12").stdout.contains(`dur="12.00s"`)
    expect run_command("barn.txt --seconds 0").exit_code == 2
  })
}

test "the picture never replaces the field" with scenarios {
  with_tool(() => {
    for out in ["barn.txt", "./barn.txt"] {
      expect run_command("barn.txt -o {out}")
        == CommandResult { exit_code: 2, stderr: "goat: --out is the field's own file\n" }
      expect read_file("barn.txt") == barn
    }
  })
}

test "the suggested rope makes the garden safe" with scenarios {
  with_tool(() => {
    expect run_command("barn.txt --rope 9").stderr
      .ends_with("is not safe. A rope of 8.99 m spares every bed.\n")
    expect run_command("barn.txt --rope 8.99").stderr.contains("The garden is safe.")
    expect run_command("barn.txt --corners").stderr.contains("release Barn at 6,0")
  })
}

test "--corners lists each catch and release, and a bed at the rope's end is in reach"
    with scenarios {
  expected = """
    The goat is on 9 m of rope, staked at 2,0. It grazes about 193.21 m².

    Going anticlockwise, it reaches its limit at 5,4.
      The rope is caught on Barn (6,0 6,4).
        catch   Barn at 6,0, with 5 m free
        catch   Barn at 6,4, with 1 m free
        release Barn at 6,4, with 5 m free
        release Barn at 6,0, with 9 m free
    Going clockwise, it reaches its limit at 3,4.
      The rope is caught on Barn (0,0 0,4).
        catch   Barn at 0,0, with 7 m free
        catch   Barn at 0,4, with 3 m free
        release Barn at 0,4, with 7 m free
        release Barn at 0,0, with 9 m free

    Roses: IN REACH, 9 m from the stake by the shortest way.
    The garden is not safe. A rope of 8.99 m spares every bed.

    """
  with_tool(() => {
    expect run_on(barn.replace("rope: 7", "rope: 9"), "--corners")
      == CommandResult { stdout: expected }
  })
}

const laps_in_the_open = """
  Going anticlockwise, it walks right round the stake, and the rope catches on nothing.
  Going clockwise, it walks right round the stake, and the rope catches on nothing.
  """

test "a bed in a building is in reach if it's against the wall" with scenarios {
  field = """
    stake: 0,0
    rope: 3
    building Greenhouse: 3,-2 7,-2 7,2 3,2
    bed Tomatoes: 3,-1 4,-1 4,1 3,1
    bed Seedlings: 5,-1 6,-1 6,1 5,1
    """
  expected = """
    The goat is on 3 m of rope, staked at 0,0. It grazes about 28.274 m².

    {laps_in_the_open}

    Tomatoes: IN REACH, 3 m from the stake by the shortest way.
    Seedlings: walled off.
    The garden is not safe. A rope of 2.99 m spares every bed.

    """
  with_tool(() => { expect run_on(field) == CommandResult { stdout: expected } })
}

test "a stake in a bed has to move, and one in a building is refused" with scenarios {
  expected = """
    The goat is on 2 m of rope, staked at 1,1. It grazes about 12.566 m².

    {laps_in_the_open}

    Clover: IN REACH, 0 m from the stake by the shortest way.
    The garden is not safe. Move the stake: there's no room for a rope between it and a bed.

    """
  with_tool(() => {
    expect run_on("stake: 1,1\nrope: 2\nbed Clover: 0,0 4,0 4,4 0,4\n")
      == CommandResult { stdout: expected }
    refused = run_on("rope: 5\nstake: 1,1\nbuilding Barn: 0,0 6,0 6,4 0,4\n")
    expect refused.exit_code == 1 and refused.stdout == "" and refused.stderr.contains("inside")
  })
}

test "a rope is in metres whatever its name, and the verdict goes by unrounded distances"
    with scenarios {
  lines = [
    "# Lengths are metres, whatever the name says.",
    "",
    "stake: 0,0",
    "rope feet: 5  # to the mouth",
    "bed: 5.004,-1 6,-1 6,1 5.004,1",
  ]

  expected = """
    The goat is on 5 m of rope, staked at 0,0. It grazes about 78.540 m².

    {laps_in_the_open}

    bed 1: out of reach, 5 m from the stake by the shortest way.
    The garden is safe. A rope of 4.99 m spares every bed.

    """
  with_tool(() => {
    expect run_on(lines.join("\r\n") + "\r\n") == CommandResult { stdout: expected }
  })
}

test "without a plan, a paddock of any size changes nothing" with scenarios {
  with_tool(() => {
    for paddock in ["paddock: 1,-1 3,-1 2,1\n", "paddock: 0,0 500,0 0,500\n"] {
      expect run_command("-", input: paddock + barn) == run_command("barn.txt")
    }
  })
}

test "a paddock stops neither the rope nor the goat" with scenarios {
  field = "stake: 0,0\nrope: 5\npaddock: -1,-1 1,-1 1,1 -1,1\nbed Roses: 4,0 6,0 6,2\n"
  expected = """
    The goat is on 5 m of rope, staked at 0,0. It grazes about 78.540 m².

    {laps_in_the_open}

    Roses: IN REACH, 4 m from the stake by the shortest way.
    The garden is not safe. A rope of 3.99 m spares every bed.

    """
  with_tool(() => { expect run_on(field) == CommandResult { stdout: expected } })
}

const home = """
  stake: 0,0
  rope: 30
  paddock Home: -6,-3 6,-3 6,3 -6,3
  building Barn: 1,-2 3,-2 3,3 1,3
  bed Beans: 3,1 5,1 5,3 3,3
  """

test "a plan replaces the report and the picture, and follows --rope and --seconds" with scenarios {
  with_tool(() => {
    command = "- --plan 1 --rope 4.5 --seconds 12"
    printed = run_command(command, input: home)
    expect printed.stderr.lines() == [
      "Stake 1: -2,0 on 4.5 m of rope grazes 43 m² of fresh grass.",
      "The plan grazes 43 of the paddock's 58 m².",
    ]

    expect printed.stdout.contains(`id="paddock"`) and printed.stdout.contains(`dur="12.00s"`)
    expect run_command("{command} -o plan.svg", input: home)
      == CommandResult { stdout: printed.stderr }
    expect read_file("plan.svg") == printed.stdout
    expect run_command("- --plan 2 --rope 0.7", input: home).exit_code == 0
  })
}

test "each stake and rope that a plan prints is accepted and safe on its own" with scenarios {
  with_tool(() => {
    lines = run_command("- --plan 9", input: home).stderr
    for line in lines.lines() {
      ["Stake", _, at, "on", rope, ..] = line.words().list()[..] else continue
      alone = run_command("- --rope {rope}", input: home.replace("stake: 0,0", "stake: {at}"))
      expect alone.exit_code == 0 and alone.stderr.contains("The garden is safe.")
    }
  })
}

test "a plan needs a small enough paddock, a whole number and no --corners" with scenarios {
  with_tool(() => {
    for paddock in ["", "paddock: 0,0 100.001,0 0,4\n"] {
      refused = run_command("- -o plan.svg --plan 1", input: "stake: 0,0\nrope: 5\n" + paddock)
      expect refused.exit_code == 1 and refused.stdout == "" and refused.stderr.contains("paddock")
    }

    for words in ["0", "-1", "1.5", "two", "", "2 --corners"] {
      refused = run_command("- -o plan.svg --plan {words}", input: home)
      expect refused.exit_code == 2 and refused.stdout == ""
    }

    expect read_file("plan.svg") is none
  })
}

const smallholding: Str = embed "../examples/smallholding.txt"

const plan_in_readme: Str = embed "../examples/plan.svg"

// If the picture is meant to change, run that command and copy its picture over the example.
test "examples/plan.svg is what README.md's command draws" with scenarios {
  field = smallholding + "paddock: -20,-15 20,-15 20,15 -20,15\n"
  expected = """
    Stake 1: -8,7 on 12.84 m of rope grazes 432 m² of fresh grass.
    Stake 2: 4,-11 on 12.8 m of rope grazes 319 m² of fresh grass.
    Stake 3: 18,13 on 9.84 m of rope grazes 121 m² of fresh grass.
    Stake 4: -15,-15 on 7.02 m of rope grazes 69 m² of fresh grass.
    Stake 5: 17,-15 on 11.99 m of rope grazes 45 m² of fresh grass.
    Stake 6: -19,-5 on 5.68 m of rope grazes 41 m² of fresh grass.
    Stake 7: 5,1 on 8.99 m of rope grazes 28 m² of fresh grass.
    The plan grazes 1055 of the paddock's 1112 m².

    """
  with_tool(() => {
    expect run_on(field, "--plan 7") == CommandResult { stdout: expected }
    expect read_file("goat.svg") == plan_in_readme
  })
}

test "--step changes the suggested rope in the report and the picture, and no more" with scenarios {
  with_tool(() => {
    usual = run_command("-", input: smallholding)
    (exact, round) = ("A rope of 9.61 m", "A rope of 9.5 m")
    expect usual.stdout.contains(exact) and usual.stderr.contains(exact)
    expect run_command("- --step 0.5", input: smallholding) == CommandResult {
      stdout: usual.stdout.replace(exact, round),
      stderr: usual.stderr.replace(exact, round),
    }
  })
}

test "--step rounds neither --rope nor a bed's distance" with scenarios {
  field = "stake: 0,0\nrope: 9\nbed Roses: 4.26,-1 6,-1 6,1 4.26,1\n"
  expected = """
    The goat is on 4.13 m of rope, staked at 0,0. It grazes about 53.586 m².

    {laps_in_the_open}

    Roses: out of reach, 4.26 m from the stake by the shortest way.
    The garden is safe. A rope of 4 m spares every bed.

    """
  with_tool(() => {
    expect run_on(field, "--step 0.5 --rope 4.13") == CommandResult { stdout: expected }
  })
}

test "--step may leave no room for a rope, and leaves advice with no length alone" with scenarios {
  with_tool(() => {
    near = "stake: 0,0\nrope: 2\nbed Roses: 0.3,-1 2,-1 2,1 0.3,1\n"
    expect run_command("- --step 1", input: near).stderr
      == run_command("-", input: near).stderr.replace(
        "A rope of 0.29 m spares every bed.",
        "Move the stake: there's no room for a rope between it and a bed.",
      )

    open = "stake: 0,0\nrope: 3.3\n"
    expect run_command("- --step 2", input: open) == run_command("-", input: open)
  })
}

test "a plan is chosen and drawn on its round ropes" with scenarios {
  field = "stake: 0,0\nrope: 20\npaddock: 0,0 3,0 3,6 0,6\nbed Beans: 3.2,-1 5,-1 5,7 3.2,7\n"
  with_tool(() => {
    stepped = run_command("- --plan 2 --step 0.5", input: field)
    expect stepped.stdout.contains(">0,3 on 3 m of rope: 16 m² fresh<")
    expect stepped == run_command("- --plan 2 --rope 3", input: field)
  })
}

test "a round rope is the step below a bed that's a millimetre past a knot" with scenarios {
  field = "stake: 0,0\nrope: 3\nbed Roses: 4.001,-1 6,-1 6,1 4.001,1\n"
  expected = """
    The goat is on 3 m of rope, staked at 0,0. It grazes about 28.274 m².

    {laps_in_the_open}

    Roses: out of reach, 4 m from the stake by the shortest way.
    The garden is safe. A rope of 3.5 m spares every bed.

    """
  with_tool(() => {
    expect run_on(field, "--step 0.5") == CommandResult { stdout: expected }
  })
}

test "so is a planned rope" with scenarios {
  field = "stake: 0,0\nrope: 20\npaddock: 0,0 3,0 3,6 0,6\nbed Beans: 3.002,-1 5,-1 5,7 3.002,7\n"
  expected = """
    Stake 1: 0,2 on 2.5 m of rope grazes 8 m² of fresh grass.
    Stake 2: 0,4 on 2.5 m of rope grazes 4 m² of fresh grass.
    No fresh grass is left in safe reach.
    The plan grazes 12 of the paddock's 18 m².

    """
  with_tool(() => {
    expect run_on(field, "--plan 3 --step 0.5") == CommandResult { stdout: expected }
  })
}

test "a coarse step can leave a plan with no places" with scenarios {
  field = "stake: 0,0\nrope: 1\nbed: 1.9,-1 17,0 1.9,1\npaddock: -1,-1 1,-1 1,1 -1,1\n"
  expected = """
    No fresh grass is left in safe reach.
    The plan grazes 0 of the paddock's 4 m².

    """
  with_tool(() => {
    expect run_on(field, "--plan 3 --step 5") == CommandResult { stdout: expected }
  })
}

test "a step of a centimetre changes nothing" with scenarios {
  with_tool(() => {
    for command in ["-", "- --plan 9"] {
      expect run_command("{command} --step 0.01", input: home) == run_command(command, input: home)
    }
  })
}

test "a step is whole centimetres, from 0.01 to 100 m" with scenarios {
  with_tool(() => {
    for word in ["0.125", "0", "0.005", "-0.5", "100.01", "1e30", "half", ""] {
      refused = run_command("barn.txt -o barn.svg --step {word}")
      expect refused.exit_code == 2 and refused.stdout == "" and refused.stderr.contains("--step")
    }

    expect read_file("barn.svg") is none
    for word in ["0.03", "0.500", "100"] {
      expect run_command("barn.txt --step {word}").exit_code == 0
    }

    expect run_command("--help").stdout.contains("--step METRES")
  })
}

test "each kind of trouble has its exit code" with scenarios {
  with_tool(() => {
    expect run_command("-", input: "rope: 1\nrope: 2")
      == CommandResult { exit_code: 1, stderr: "goat: line 2: there's a rope already\n" }
    expect run_command("-", input: "")
      == CommandResult { exit_code: 1, stderr: "goat: there's no stake\n" }
    expect run_command("x")
      == CommandResult { exit_code: 2, stderr: "goat: \"x\": no such file or folder\n" }
    expect run_command("barn.txt --rope 0") == CommandResult {
      exit_code: 2,
      stderr: "goat: --rope takes metres, from 0.001 to 1000000\n",
    }

    unsaved = run_command("barn.txt -o no/such.svg")
    expect unsaved.exit_code == 3 and unsaved.stdout == ""
    expect run_command("").exit_code == 2
    expect run_command("--help").stdout.contains("usage")
  })
}
