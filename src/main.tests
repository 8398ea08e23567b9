// These tests run the real main on a simulated machine.
import server/scenarios { run_command }

test lay_out {
  "one\ntwo\n- three\n- four" => ["one two", "- three", "- four"]
}

test "the game answers each line, and stops reading when the player quits" with scenarios {
  scenarios.run(main, autostart: false, () => {
    run = run_command("", input: "take cup\r\n\nopen the door with the cup\nquit\ndrink cup\n")
    expect run.exit_code == 0
    expect run.stdout.ends_with(
      "You take the tin cup.\n\nThe tin cup won't open the cell door.\n\n"
        + "\"Another night, then,\" says Maud.\n\n"
    )
    expect run.stdout.lines().all(line => line.size <= 76)
  })
}

test "the end of the input ends the game, and an argument is refused" with scenarios {
  scenarios.run(main, autostart: false, () => {
    expect run_command("", input: "look").exit_code == 0
    expect run_command("--cheat").exit_code == 2
  })
}

test "the example in README.md runs as shown" with scenarios {
  scenarios.run(main, autostart: false, () => {
    run = run_command("", input: "take cup\nopen door\nhint\nsearch straw\neat bean\n")
    answers = """
      You take the tin cup.

      The cell door won't budge. You'll have to open it with something.

      Maud says, "I heard you rattling the cell door. My plan doesn't need it. The
      man before you used to whisper to something in the straw."

      Deep in the straw you find a fat, speckled bean. You keep it.

      You eat the bean. It kicks once on the way down.

      Maud is quiet for a long moment. "I've been through it every way I can, and
      there's no way out. There was one until you chose to eat the bean, in the
      cell. That was just now. Shall we go back to the moment before?"

      (Type YES or REWIND to go back, or carry on exploring.)
      """
    expect run.stdout.ends_with("- up: solid stone\n\n{answers}\n\n")
  })
}
