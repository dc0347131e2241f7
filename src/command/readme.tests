// Keeps the example in README.md true.
import server/scenarios { read_file, run_command, write_file }
import ../main { with_tool }

const readme: [u8] = embed "../../README.md"
const example: [u8] = embed "../../examples/cans.txt"

fn expect_in_readme(text: Str) {
  block = text.lines().map(line => copy "    {line}".trim_end()).join("\n")
  expect readme.contains("\n\n{block}\n\n")
}

test "the example in README.md runs as it's shown" with scenarios {
  expect_in_readme(example.utf8_lossy())
  with_tool(() => {
    write_file("examples/cans.txt", example)
    checking = "examples/cans.txt --from 2027-01-08"
    expect_in_readme("$ tmp/main {checking}\n{run_command(checking).stdout}")

    repricing = "{checking} --reprice new.txt"
    printed = run_command(repricing).stdout
    new_file = read_file("new.txt") else panic("it was written")
    added = new_file.lines().last() else panic("it has lines")
    expect_in_readme("$ tmp/main {repricing}\n{printed}$ tail -n 1 new.txt\n{added}")
  })
}
