// The command's arguments, its exit codes and the layout of its page. What it makes of a
// questionnaire is tested by subject in end_to_end/.
import server/scenarios { CommandResult, run_command, start_command }
import ./test_helpers/command

const latin_1: [u8] = ['1', '.', '\n', 'c', 'a', 'f', 0xe9]

fn with_samples(scene: fn()) {
  files: List<(Str, [u8])> = [
    ("asked", "1. Data\n  1.1 Is all data encrypted?\n      Answer:\n".bytes),
    ("acme", "1. Data\n1.1 Is most data encrypted?\nAnswer: Yes\n1.2 Pens?\nAnswer: Blue\n".bytes),
    ("empty", "".bytes),
    ("latin", latin_1),
  ]
  command.with_files(files, scene)
}

test "prints the summary, the table and the leftovers" with scenarios {
  expected = """
    acme: 1 of 1 answered, 1 reworded, 0 moved, 0 removed, 0 to place, 1 left over
    empty: 0 of 1 answered, 0 reworded, 0 moved, 2 removed, 0 to place, 0 left over

    Original                 │ acme                     │ empty
    ─────────────────────────┼──────────────────────────┼─────────────────────────
    1. Data                  │                          │ ! REMOVED
    ─────────────────────────┼──────────────────────────┼─────────────────────────
      1.1 Is all data        │ ! REWORDED: Is [-all-]   │ ! REMOVED
      encrypted?             │   \{+most+} data          │
                             │   encrypted?             │
                             │ > Yes                    │
    ─────────────────────────┼──────────────────────────┼─────────────────────────

    Leftovers from acme

    * line 4: 1.2 Pens?
    ! ADDED under "1. Data"
    > Blue

    """
  with_samples(() => {
    expect run_command("asked acme empty -w 80") == CommandResult { stdout: expected }
  })
}

test "a column is never narrower than 24, and splits a word that's wider" with scenarios {
  files: List<(Str, Str)> = [
    ("original.txt", "1. Where is your registered office?\nAnswer:\n"),
    (
      "acme.txt",
      "1. Where is your registered office?\nAnswer: In Leeds, next to the railway station\n",
    ),
    (
      "globex.txt",
      "1. Where is your registered office?\nAnswer: Llanfairpwllgwyngyllgogerychwyrndrobwll\n",
    ),
  ]
  expected = """
    acme.txt: 1 of 1 answered, 0 reworded, 0 moved, 0 removed, 0
    to place, 0 left over
    globex.txt: 1 of 1 answered, 0 reworded, 0 moved, 0 removed,
    0 to place, 0 left over

    Original                 │ acme.txt                 │ globex.txt
    ─────────────────────────┼──────────────────────────┼─────────────────────────
    1. Where is your         │ > In Leeds, next to the  │ > Llanfairpwllgwyngyllgo
    registered office?       │ > railway station        │ > gerychwyrndrobwll
    ─────────────────────────┼──────────────────────────┼─────────────────────────

    """
  expect command.run(files, "--width 60") == CommandResult { stdout: expected }
}

fn refusal(message: Str) -> CommandResult {
  CommandResult { exit_code: 2, stderr: "reconcile: {message}\n" }
}

test "input that can't be used is refused before anything is printed" with scenarios {
  with_samples(() => {
    expect run_command("asked acme gone") == refusal("gone: no such file or folder")
    expect run_command("asked latin")
      == refusal("latin: line 2 isn't UTF-8; save the file as UTF-8 text")
    expect run_command("empty acme")
      == refusal("empty: no numbered sections or questions were found")
    expect run_command("asked").exit_code == 2
    expect run_command("asked acme --width 19").exit_code == 2
    expect run_command("--help").stdout.contains("usage")
  })
}

test "an original that has questions but no numbers is refused" with scenarios {
  files: List<(Str, Str)> = [
    ("original.txt", "Are you insured?\nAnswer:\n"),
    ("copy.txt", "1. Are you insured?\nAnswer: Yes\n"),
  ]
  expect command.run(files, "")
    == refusal("original.txt: no numbered sections or questions were found")
}

test "a reader that goes away ends the tool with 141" with scenarios {
  with_samples(() => {
    process = start_command("asked acme")
    process.close_output()
    expect process.wait_for_exit(1m) == 141
  })
}

test "with a sheet, the counts go to standard error, on one line for each vendor" with scenarios {
  with_samples(() => {
    expect run_command("asked acme empty --csv").stderr == """
      acme: 1 of 1 answered, 1 reworded, 0 moved, 0 removed, 0 to place, 1 left over
      empty: 0 of 1 answered, 0 reworded, 0 moved, 2 removed, 0 to place, 0 left over

      """
  })
}

test "a run that's refused prints no sheet" with scenarios {
  with_samples(() => {
    expect run_command("asked acme gone --csv") == refusal("gone: no such file or folder")
    for options in ["--csv --width 100", "-w 100 --csv"] {
      refused = run_command("asked acme {options}")
      expect refused.exit_code == 2 and refused.stdout == ""
      expect refused.stderr.contains("--width can't be used with --csv")
    }
  })
}
