// These tests run the real main on a simulated machine.
import tasks
import server/scenarios { CommandResult, run_command, start_command }

fn with_tool(scene: fn()) {
  scenarios.run(main, autostart: false, files: [("rice.txt", "single;RICE;Arroz\n")], scene)
}

test "a sound file, named or piped in, exits with 0" with scenarios {
  with_tool(() => {
    clean = CommandResult {
      stdout: "Checked 1 product, at the prices in force from 2027-01-08 on: 0 problems.\n",
    }

    expect run_command("rice.txt --from 2027-01-08") == clean
    expect run_command("- --from 2027-01-08", input: "single;A;Sal") == clean
  })
}

test "a file that's missing or empty exits with 2" with scenarios {
  with_tool(() => {
    expect run_command("x")
      == CommandResult { exit_code: 2, stderr: "packcheck: \"x\": no such file or folder\n" }
    expect run_command("-", input: "# nothing\n") == CommandResult {
      exit_code: 2,
      stdout: "The file has no products, so nothing was checked.\n",
    }
  })
}

test "a bad line is listed without its control characters, and exits with 2" with scenarios {
  stdout = """
    Lines that were left out (1)
      line 2: no single or pack has the code \u{fffd}[2J

    Checked 1 product, at the prices in force from 2027-01-08 on: 1 problem.

    """
  with_tool(() => {
    expect run_command("- --from 2027-01-08", input: "single;A;Sal\nprice;\u{1b}[2J;1;3")
      == CommandResult { exit_code: 2, stdout }
  })
}

test "a reader that goes away ends the tool with 141" with scenarios {
  with_tool(() => {
    process = start_command("rice.txt")
    process.close_output()
    expect process.wait_for_exit(1m) == 141
  })
}

test "a problem exits with 1" with scenarios {
  with_tool(() => {
    expect run_command("-", input: "single;A;Sal\nbarcode;A;1").exit_code == 1
  })
}

test "options set what's plausible" with scenarios {
  input = "single;A;Sal;100\npack;B;Fardo;1400;10;A"
  with_tool(() => {
    expect run_command("-", input).exit_code == 1
    expect run_command("- --packaging 40", input).exit_code == 0
    expect run_command("- --packaging 40 --max-count 9", input).exit_code == 1
    expect run_command("- --max-count 0", input).exit_code == 2
  })
}

test "--from and --until choose the days" with scenarios {
  input = "single;A;Sal\nprice;A;1;3\npromo;A;6;4;2027-01-10;2027-01-10"
  with_tool(() => {
    expect run_command("- --from 2027-01-08 --until 2027-01-09", input).exit_code == 0
    expect run_command("- --from 2027-01-10 --until 2027-01-10", input).exit_code == 1
    expect run_command("- --from 2027-01-11", input).exit_code == 0
    backwards = run_command("- --from 2027-01-11 --until 2027-01-10", input)
    expect backwards.exit_code == 2 and backwards.stderr.contains("--until is before")
  })
}

test "the check starts on the store's tomorrow, even late in the evening" with scenarios {
  with_tool(() => {
    utc_date = time.date(Clock.now() + 24h)
    _ = tasks.sleep(utc_date.start_of_day() + 1h - Clock.now())  // That's 22:00 in São Paulo.
    expect run_command("TZ=BRT3 rice.txt").stdout.contains("from {utc_date} on")
    expect run_command("TZ=UTC rice.txt").stdout.contains("from {time.date(Clock.now() + 24h)} on")
    expect run_command("TZ=Nowhere/Land rice.txt").exit_code == 2
  })
}
