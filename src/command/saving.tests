// When the new file is saved, and what happens if that goes wrong.
import server/scenarios { CommandResult, read_file, run_command, write_file }
import ../main { expect_run, with_tool }
import ./samples { cans_and_six_packs }

const dearer_store = "single;A;Sal\nprice;A;1;3\nprice;A;6;3,10\n"

test "--reprice never overwrites a file" with scenarios {
  with_tool(() => {
    write_file("store.txt", dearer_store)
    expect run_command("{each("rice.txt", "store.txt", "-")} --reprice store.txt --from 2027-01-08")
      == CommandResult {
        exit_code: 2,
        stderr: "packcheck: nothing was written: \"store.txt\": it already exists\n",
      }

    expect read_file("store.txt") == dearer_store
  })
}

test "an incomplete check gets the usual report, and nothing is written" with scenarios {
  store = """
    {cans_and_six_packs}
    price;LATA;1;3,00
    price;FARDO;1;19,80
    price;LTA;6;2,90

    """
  stdout = """
    Lines that were left out (1)
      line 5: no single or pack has the code LTA

    Bulk offers dearer than loose items (1)
      line 4: FARDO (Fardo) at R$ 19,80 for 6 units
        buying 1 or more costs R$ 3,30 a unit, against R$ 3,00 in 1 x LATA (line 3)
          from 2027-01-08 on

    Checked 2 products, at the prices in force from 2027-01-08 on: 2 problems.

    """
  stderr = "packcheck: nothing was written, since the check is incomplete\n"
  refused = CommandResult { exit_code: 2, stdout, stderr }
  expect_run(store, "--reprice new.txt", refused, new_file: none)

  empty = CommandResult { ..refused, stdout: "The file has no products, so nothing was checked.\n" }
  expect_run("", "--reprice new.txt", empty, new_file: none)
}

fn files_on_disk() -> List<Text> {
  var names = List<Text>()
  scenarios.main_host().edit_disk(disk => { names = disk.files.keys() })
  names.sorted()
}

test "a file that can't be written is named, and nothing is left of it" with scenarios {
  with_tool(() => {
    before = files_on_disk()
    scenarios.set_disk_fault(each(:full, :error, :error_after(1)))
    result = run_command("- --reprice new.txt", input: dearer_store)
    expect result.exit_code == 2 and result.stdout == "" and result.stderr.contains("new.txt")
    expect files_on_disk() == before
  })
}

test "of two runs that write the same file, one is refused" with scenarios {
  with_tool(() => {
    write_file("store.txt", dearer_store)
    scenarios.check_concurrent("store.txt --reprice new.txt", "rice.txt --reprice new.txt")
  })
}

test "a kill or a power cut leaves all of the new file or none" with scenarios {
  with_tool(() => {
    write_file("store.txt", dearer_store)
    scenarios.check_all_or_nothing("store.txt --reprice new.txt")
  })
}
