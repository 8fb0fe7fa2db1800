// These tests run the real main with --check: its lines, its exit codes and what it saves.
import server/scenarios { CommandResult, read_file, run_command, write_file }
import ./dishes { clashing_set, miso_ramen, plain_wings, spoiled_bowl, two_heats }
import ./main { refusal, with_tool }

test "--check prints its lines, and with -o saves the same diagram as ever" with scenarios {
  (input, exit_code, stdout) = each(
    (spoiled_bowl, 4, "Bowl: Dip can never be ordered\n"),
    (plain_wings, 0, "Wings: every option can be ordered, and none is forced\n"),
    (
      miso_ramen,
      0,
      """
        Miso Ramen: Hot can't be left out once Miso is picked
        Miso Ramen: Nori is in every order

        """,
    ),
    (
      two_heats,
      4,
      """
        Ramen: Thin is in every order
        Ramen: Broth > Miso > Heat > Mild can't be left out once Miso is picked
        Ramen: Broth > Miso > Heat > Hot can never be ordered
        Ramen: Kimchi can never be ordered
        Ramen: Butter can never be ordered

        """,
    ),
    (
      clashing_set,
      4,
      """
        Set: Rice can never be ordered
        Set: Soup can never be ordered
        Set: Tea can never be ordered

        """,
    ),
  )

  with_tool(() => {
    write_file("a.dish", input)
    for arguments in ["--check", "- --check", "a.dish --check", "--check a.dish -o a.svg"] {
      expect run_command(arguments, input: input) == CommandResult { exit_code, stdout }
    }

    expect read_file("a.svg") == run_command("a.dish").stdout
  })
}

test "a dish that the search couldn't settle doesn't pass --check" with scenarios {
  with_tool(() => {
    expect run_command("soup.dish --check --limit 0 -o soup.svg") == CommandResult {
      exit_code: 5,
      stdout: "Soup: Miso is undecided\nSoup: Shio is undecided\n",
    }

    expect read_file("soup.svg") == run_command("soup.dish --limit 0").stdout
  })
}

test "--check is refused if the diagram would be printed too" with scenarios {
  with_tool(() => {
    expect run_command("--check {each("-o -", "--out -", "missing -o -")}", input: plain_wings)
      == refusal(2, "--check can't be used with -o -, since only one of them can be printed")
  })
}

test "with --check, each failure keeps its message and exit code, and prints no lines"
    with scenarios {
  (arguments, exit_code, words) = each(
    ("", 1, "line 7"),
    ("latin1.dish -o out.svg", 1, "UTF-8"),
    ("missing -o out.svg", 2, "no such file"),
    ("a.dish --limit -1", 2, "--limit"),
    ("a.dish -o a.dish", 2, "overwrite"),
    ("a.dish -o no/out.svg", 3, "couldn't write the diagram"),
  )

  with_tool(() => {
    write_file("latin1.dish", [u8(0xe9)])
    write_file("a.dish", spoiled_bowl)
    input = "{plain_wings}Buffalo needs Ranch\n"
    result = run_command("--check {arguments}", input: input)
    expect result == run_command(arguments, input: input)
    expect result.exit_code == exit_code and result.stdout == "" and result.stderr.contains(words)
    expect read_file("out.svg") is none and read_file("a.dish") == spoiled_bowl
  })
}
