// These tests run the real main on a simulated machine. This file has the command line and the exit
// codes, and command/ has a file for each group of rules.
import tasks
import server/scenarios { CommandResult, read_file, run_command, start_command, write_file }

pub fn with_tool(scene: fn()) {
  scenarios.run(main, autostart: false, files: [("rice.txt", "single;RICE;Arroz\n")], scene)
}

pub fn expect_report(store: Str, stdout: Str, exit_code: u8 = 0, options: Str = "") {
  expect_run(store, options, CommandResult { exit_code, stdout }, new_file: none)
}

pub fn expect_repriced(
  store: Str,
  stdout: Str,
  new_file: Str,
  exit_code: u8 = 0,
  options: Str = "",
) {
  expect_run(store, "--reprice new.txt {options}", CommandResult { exit_code, stdout }, new_file)
}

// Runs the tool on the store from January 8, 2027, both as a named file and piped in.
pub fn expect_run(store: Str, options: Str, expected: CommandResult, new_file: Str?) {
  (file, input) = each(("store.txt", ""), ("-", store))
  with_tool(() => {
    write_file("store.txt", store)
    expect run_command("{file} --from 2027-01-08 {options}", input) == expected
    expect read_file("store.txt") == store
    expect read_file("new.txt") == new_file
  })
}

test "a sound file, named or piped in, exits with 0" with scenarios {
  with_tool(() => {
    clean = CommandResult {
      stdout: "Checked 1 product, at the prices in force from 2027-01-08 on: 0 problems.\n",
    }

    expect run_command("rice.txt --from 2027-01-08") == clean
    expect run_command("- --from 2027-01-08", input: "single;A;Sal") == clean
  })
}

test "a file that's missing or empty exits with 2" with scenarios {
  with_tool(() => {
    expect run_command("x")
      == CommandResult { exit_code: 2, stderr: "packcheck: \"x\": no such file or folder\n" }
    expect run_command("-", input: "# nothing\n") == CommandResult {
      exit_code: 2,
      stdout: "The file has no products, so nothing was checked.\n",
    }
  })
}

test "a reader that goes away ends the tool with 141" with scenarios {
  with_tool(() => {
    process = start_command("rice.txt")
    process.close_output()
    expect process.wait_for_exit(1m) == 141
  })
}

test "a problem exits with 1" with scenarios {
  with_tool(() => {
    expect run_command("-", input: "single;A;Sal\nbarcode;A;1").exit_code == 1
  })
}

test "--from and --until choose the days" with scenarios {
  input = "single;A;Sal\nprice;A;1;3\npromo;A;6;4;2027-01-10;2027-01-10"
  with_tool(() => {
    expect run_command("- --from 2027-01-08 --until 2027-01-09", input).exit_code == 0
    expect run_command("- --from 2027-01-10 --until 2027-01-10", input).exit_code == 1
    expect run_command("- --from 2027-01-11", input).exit_code == 0
    backwards = run_command("- --from 2027-01-11 --until 2027-01-10", input)
    expect backwards.exit_code == 2 and backwards.stderr.contains("--until is before")
  })
}

test "--until the day before --from gets no report" with scenarios {
  with_tool(() => {
    result = run_command("rice.txt --from 2027-01-08 --until 2027-01-07")
    expect result.exit_code == 2 and result.stdout == "" and result.stderr.contains("before")
  })
}

test "the check starts on the store's tomorrow, even late in the evening" with scenarios {
  with_tool(() => {
    utc_date = time.date(Clock.now() + 24h)
    _ = tasks.sleep(utc_date.start_of_day() + 1h - Clock.now())  // That's 22:00 in São Paulo.
    expect run_command("TZ=BRT3 rice.txt").stdout.contains("from {utc_date} on")
    expect run_command("TZ=UTC rice.txt").stdout.contains("from {time.date(Clock.now() + 24h)} on")
    expect run_command("TZ=Nowhere/Land rice.txt").exit_code == 2
  })
}
