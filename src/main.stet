// The command line, and all input and output.
import cli
import io
import system
import time
import zone
import ./catalog
import ./cuts { Ending }
import ./days { Period }
import ./doubts
import ./records { Positive }
import ./report
import ./reprice
import ./stores { Store }

// Finds barcode mix-ups, implausible packs and bulk offers that cost more than loose items.
data Options {
  file: cli.FileOrDash,  // the product file, or - for standard input
  from: time.Date?,  // the first day to check, if it isn't tomorrow
  until: time.Date?,  // the last day to check, if there is one
  max_count: Positive = doubts.default_max_count,  // doubt a pack count above N
  packaging: u16 = doubts.default_packaging_percent,  // how much packaging may add to a weight
  reprice: cli.File?,  // write a copy with no dearer bulk offers to NEW, which mustn't exist
  max_cut: reprice.Percent = reprice.default_max_cut,  // how far --reprice may lower a price
  nines: Bool,  // have --reprice move each new price down to one that ends in 9
}

Options is cli.Cli {
  file as "FILE",
  packaging as "--packaging PERCENT",
  reprice as "--reprice NEW",
  max_cut as "--max-cut PERCENT"
}

// The store's own tomorrow. By a Brazilian store's closing time, the date in UTC has moved on.
fn tomorrow() -> days.Day {
  today = zone.local(system.time_zone()).to_local(Clock.now()).date
  today.day_number() + 1
}

fn main() -> u8 {
  // Past the options, the exit code is 2 unless the file was read to its end and a report was
  // printed in full. Then it's the report's verdict. With --reprice, that's the report on the new
  // file, which has been saved, and the changes come before it.
  claim result == 2 or cli.report called or any report.check(store, _, _) returned checked {
    result == checked.verdict.exit_code and any cli.read<Options>(_, _, _, _, _) returned options {
      if options.reprice is none {
        io.printed() == checked.text.bytes
          and any io.Reader.read_all returned bytes { store.catalog == catalog.parse(bytes) }
      } else {
        any reprice.run(_, _, _) returned repriced {
          store == repriced.store
            and any save(_, bytes) returned _ { bytes == repriced.file.bytes }
            and any report.changes(shown) returned changes {
              shown == repriced and io.printed() == changes.bytes + checked.text.bytes
            }
        }
      }
    }
  }

  // A file that was read is always reported on, unless its copy can't be saved, and only a failure
  // to print overrides the verdict.
  claim after io.Reader.read_all(_, _) returned _ { io.with_stdout called or save failed }
  claim if save failed { result == 2 and io.with_stdout never called }
  claim not (io.with_stdout returned _)
    or any report.check(_, _, _) returned checked { result == checked.verdict.exit_code }

  // All that's ever written is the audited copy of a complete file, where --reprice says.
  claim never uses files except [files.read, save]
  claim before save(path, saved) {
    any cli.read<Options>(_, _, _, _, _) returned options {
      options.reprice is some(new) and path == new.path()
    }
      and any reprice.run(file, original, _) returned repriced {
        saved == repriced.file.bytes
          and original.catalog.bad_lines.size == 0
          and original.catalog.products.size > 0
          and any io.Reader.read_all returned bytes {
            file == bytes and original.catalog == catalog.parse(bytes)
          }
      }
  }

  // With --nines, every new price of 9 centavos or more ends in 9.
  claim before save(_, saved) {
    any cli.read<Options>(_, _, _, _, _) returned options {
      any reprice.run(_, _, _) returned repriced {
        saved == repriced.file.bytes and every change in repriced.file.changes {
          centavos = change.cut.terms.centavos
          if options.nines and centavos >= 9 { centavos % 10 == 9 }
        }
      }
    }
  }

  // It never stops short of a whole report without saying why.
  claim io.with_stdout returned _ or cli.report called or io.report called

  options = cli.read<Options>("packcheck") catch e { return cli.report(e) }
  first = (options.from?.day_number() else tomorrow()) catch e {
    return io.report(2, "packcheck: can't tell tomorrow's date without --from: {e}")
  }

  last = options.until?.day_number() else days.end_of_time
  if last < first {
    return cli.report(cli.invalid("packcheck", "--until is before the first day to check"))
  }

  if options.reprice is some(new) {
    refuse_existing(new.path()) catch e {
      return io.report(2, "packcheck: nothing was written: {e}")
    }
  }

  file = io.reader_or_stdin(options.file.path()).read_all() catch e {
    return io.report(2, "packcheck: {e}")
  }

  limits = doubts.Limits { max_count: options.max_count, packaging_percent: options.packaging }
  window = Period { first, last }
  var store = Store(catalog.parse(file)), changes = ""
  if options.reprice is some(new) and store.catalog.is_complete() {
    ending: Ending = if options.nines { :nine } else { :any_digit }
    settings = reprice.Settings { limits, window, max_cut: options.max_cut, ending }
    repriced = reprice.run(file, store, settings)
    save(new.path(), repriced.file.bytes) catch e {
      return io.report(2, "packcheck: can't write the new file: {e}")
    }

    changes = report.changes(repriced)
    store = repriced.store
  }

  checked = report.check(store, limits, window)
  io.with_stdout(add => add(changes + checked.text)) catch e {
    return io.report(2, "packcheck: the report is incomplete: {e}")
  }

  if options.reprice is not none and checked.verdict == :incomplete {
    return io.report(2, "packcheck: nothing was written, since the check is incomplete")
  }

  checked.verdict.exit_code
}

fn refuse_existing(path: Path) {
  if io.exists(path) { fail io.error(path, :exists) }
}

fn save(path: Path, bytes: [u8]) {
  // Nothing is overwritten, and a file is only removed if it's what a failed save left.
  claim never uses files except [files.read, io.save_new, io.remove]
  claim if succeeds {
    any io.save_new(to, saved, _) returned _ { to == path and saved == bytes }
  }

  claim before io.remove(removed, _) {
    removed == path and io.save_new failed and any io.read(_, _) returned found { found == bytes }
  }

  io.save_new(path, bytes) catch e {
    // The disk may fail after the file has its name. Any other file there isn't ours to remove.
    if e.reason is :other and io.exists(path) and io.read(path) == bytes {
      io.remove(path, durable: false)
    }

    fail e
  }
}
