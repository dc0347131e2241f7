// The command line, and all input and output.
import cli
import io
import ./catalog
import ./counts
import ./records { Positive }
import ./report

// Finds barcode mix-ups, implausible packs and bulk offers that cost more than loose items.
data Options {
  file: cli.FileOrDash,                               // the product file, or - for standard input
  max_count: Positive = counts.default_max_count,     // doubt a pack count above N
  packaging: u16 = counts.default_packaging_percent,  // how much packaging may add to a weight
}

Options is cli.Cli { file as "FILE", packaging as "--packaging PERCENT" }

fn main() -> u8 {
  options = cli.read<Options>("packcheck") catch e { return cli.report(e) }
  file = io.reader_or_stdin(options.file.path()).read_all() catch e {
    return io.report(2, "packcheck: {e}")
  }

  limits = counts.Limits { max_count: options.max_count, packaging_percent: options.packaging }
  checked = report.check(catalog.parse(file), limits)
  io.with_stdout(add => add(checked.text)) catch e {
    return io.report(2, "packcheck: the report is incomplete: {e}")
  }

  checked.verdict.exit_code
}
