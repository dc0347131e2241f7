// Puts new prices into a copy of the product file.
import csv
import ./catalog { Product }
import ./cuts { Cut }
import ./lines { encode_like, leading_marks }
import ./records

// A cut, and its line in the new file.
pub data Change { line: Int, cut: Cut }

// The changes are in the order of their lines.
pub data NewFile { bytes: List<u8>, changes: List<Change> }

pub fn with_cuts(file: [u8], products: [Product], all_cuts: [Cut]) -> NewFile {
  claim every change in result.changes { all_cuts.has(change.cut) }

  lines = file.split_inclusive('\n').list()
  ending: csv.LineEnding = if file.cut('\n').0.ends_with("\r") { :crlf } else { :lf }
  replacements = Map.of_pairs(all_cuts.filter_map(cut => (try cut.replaces, cut)))
  var new = NewFile { bytes: [], changes: [] }
  for at, bytes in lines {
    cut = replacements.get(at + 1) else {
      new.bytes.extend(bytes)
      continue
    }

    new.bytes.extend(leading_marks(bytes))
    new.bytes.extend(spell(cut, products, lines, ending))
    new.changes.push(Change { line: at + 1, cut })
  }

  for at, cut in additions(all_cuts) {
    finish_line(edit new.bytes, ending)
    new.bytes.extend(spell(cut, products, lines, ending))
    new.changes.push(Change { line: lines.size + at + 1, cut })
  }

  new
}

// Returns the cuts that need a line of their own, in the order in which they're written.
fn additions(all_cuts: [Cut]) -> List<Cut> {
  all_cuts.filter(cut => cut.replaces is none).sorted_by(cut => match cut.terms.promotion {
    none => (cut.product, false, cut.terms.minimum, 0)
    some(period) => (cut.product, true, cut.terms.minimum, Int(period.first))
  })
}

// The original's last line may have no ending, or half of one.
fn finish_line(edit bytes: List<u8>, ending: csv.LineEnding) {
  if bytes.ends_with("\n") { return }
  bytes.extend(if bytes.ends_with("\r") { "\n" } else { ending.text() })
}

// Returns the cut's line, in the encoding of its product's line.
fn spell(cut: Cut, products: [Product], lines: [[u8]], ending: csv.LineEnding) -> List<u8> {
  product = products[cut.product]
  encode_like(records.price_line(product.code, cut.terms, ending), lines[product.line - 1])
}
