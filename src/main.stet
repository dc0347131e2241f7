// The command line, and all input and output.
import cli
import io
import ./catalog
import ./report

// Finds barcode mix-ups, implausible packs and bulk offers that cost more than loose items.
data Options {
  file: cli.FileOrDash,  // the product file, or - for standard input
}

Options is cli.Cli { file as "FILE" }

fn main() -> u8 {
  options = cli.read<Options>("packcheck") catch e { return cli.report(e) }
  file = io.reader_or_stdin(options.file.path()).read_all() catch e {
    return io.report(2, "packcheck: {e}")
  }

  checked = report.check(catalog.parse(file))
  io.with_stdout(add => add(checked.text)) catch e {
    return io.report(2, "packcheck: the report is incomplete: {e}")
  }

  checked.verdict.exit_code
}
