// These tests run the real main on a simulated machine.
import server/scenarios { run_command }

test lay_out {
  "one\ntwo\n- three\n- four" => ["one two", "- three", "- four"]
}

test "the game answers each line, and stops reading when the player quits" with scenarios {
  scenarios.run(main, autostart: false, () => {
    run = run_command("", input: "take cup\r\n\nopen the door with the cup\nquit\ndrink cup\n")
    expect run.exit_code == 0
    expect run.stdout.ends_with(
      "You take the tin cup.\n\nThe tin cup won't open the cell door.\n\n"
        + "\"Another night, then,\" says Maud.\n\n"
    )
    expect run.stdout.lines().all(line => line.size <= 76)
  })
}

test "the end of the input ends the game, and an argument is refused" with scenarios {
  scenarios.run(main, autostart: false, () => {
    expect run_command("", input: "look").exit_code == 0
    expect run_command("--cheat").exit_code == 2
  })
}
