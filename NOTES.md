# Notes

## Open questions for the owner
None.

## Rules that must always hold
- **Bulk offers.** One is listed when it costs more per unit than a looser way to buy the same goods, on
  a day when the till would charge both, and only then. The smallest fraction of a centavo counts, and
  a tie doesn't.
- **Packs.** A pack's base units are its count times the base units of what it holds. One that contains
  itself, directly or through others, is reported and never priced.
- **Check digits.** A barcode with one mistyped digit never passes, and a correct EAN-8, UPC-A, EAN-13
  or GTIN-14 is never called bad. Eight digits pass only as an EAN-8, and a barcode that the report says
  to write does pass.
- **Shared barcodes.** One that rings up two products is reported, however many zeros it's padded with.
- **A clean report** is never given to a file that couldn't be read in full, or that has any of these:
  - a byte-order mark past the start of a line
  - a case's barcode on a single
  - a product with a barcode and no regular price for one
  - a pack of three or more with a price that's no more than the regular price of one
  - a pack with a price that, per base unit, is at most a third of the regular price for one of a
    smaller product in its family
  - a promotion that the till charges on a checked day, and that's above the regular price for the same
    product and minimum.

  A pack's price here is any regular price, or a promotion with a checked day. It doesn't matter whether
  a promotion displaces it, or the price that it's measured against.
- **Repricing.** On the checked days, a repriced file has no dearer bulk offer outside the families under
  "Not repriced". From the first checked day on, even after `--until`, no quantity of any product costs
  more than before, or loses its price.
- **Nines.** With `--nines`, every new price of R$ 0,09 or more ends in 9, and is only ever moved down to
  get there. That includes a regular price that promotions hide on every checked day, and a promotion
  that only carries an old one to a higher quantity, which is 17,39 where the old one is 17,40.
- **Files.** Nothing is ever overwritten. Nothing is written without `--reprice`, or if the check is
  incomplete.

## Other rules
### Reading the file
- Codes are matched exactly, so `a1` and `A1` are two products. A line's first word may be in capitals.
- Lines end in LF or CR LF. One with a CR in the middle is a bad line, even if that's between quotes.
- Any number of byte-order marks are dropped at the start of a line. A mark's three bytes anywhere else
  make it a bad line, even after a space, between quotes or among Latin-1. If it also has a CR in the
  middle, that's the reason given.
- Each line is read as UTF-8 if it can be, and otherwise as Latin-1, so a file may mix the two.
- Spaces around a cell are dropped, and so are empty cells at the end of a line. So `single;A;;` and
  `barcode;A;` are bad lines, as is a comment that a spreadsheet has put in quotes.
- A second listing of a code, or a second regular price for the same product and minimum, is a bad
  line, and the first one stands. So is a barcode or a price for a code that isn't listed.

### Barcodes
- A store's own short codes, and words such as SEM GTIN, are bad barcodes.
- Where eight digits fail, begin with 0, and have a 12-digit form that passes, the advice is to write
  that form. For `0abcdefK` it's `0abf0000cdeK` if f is 0, 1 or 2, `0abc00000deK` if it's 3,
  `0abcd00000eK` if it's 4, and otherwise `0abcde0000fK`. A mistyped EAN-8 can get that advice too.
- Each case barcode on a single is one problem, in line order. It counts again if it's also shared.
- A product that scans with no price is one problem, given by its own line, in the file's order. It's
  listed even if its barcode is bad, but not for a line that was left out.

### Packs and doubts
- A pack is reported and not priced if its count is 0, if it holds an unlisted product or a pack that
  can't be priced, or if its base units don't fit in 63 bits. A pack that can't be priced isn't also
  listed for a doubt, a dearer promotion or a missing price.
- A weight of 0 means that it isn't known. A pack is weighed against the outermost thing in it that has
  a weight.
- A pack's doubts come in this order: its count, its weight, its prices that are no more than one of
  something inside it, and its prices at a third of a smaller product's. Prices are in line order,
  except that a regular price for one leads the first kind. Each doubt is one problem, and a price is
  doubted at most once.
- A doubt that a pack costs no more than one names the outermost thing inside that fits the rule. If
  the pack's count is 1, its regular price for one doesn't get this doubt.
- A doubt that a pack costs a third names the smaller product that's dearest per unit, and of equals
  the one whose price line comes first.
- Doubted counts and prices are compared like any others, and so is a price of 0.

### Dearer prices
- Only the price per unit matters, so a pack is compared with smaller packs whose size doesn't divide
  its own. It's never compared with a larger pack, or with another product of the same size.
- A dearer bulk offer is one problem, however many prices undercut it.
- Each promotion above its regular price is one problem, in line order. It counts again if it's also a
  dearer bulk offer. Equal promotions don't hide each other.
- Unit prices are shown cut off and not rounded, and end in `...` if they have more digits.

### Repricing
- "Not repriced" lists only families that have a dearer offer. A family is repriced in full, so a
  regular price that a promotion hides on every checked day is lowered along with the rest.
- `--max-cut` is a whole number, and a cut of exactly that much is allowed. A promotion that's added
  after `--until` counts for it too.
- Consecutive days, checked or not, share one added promotion if its product, minimum and final price
  are the same.
- A promotion that's a dearer bulk offer only comes down until it isn't undercut. If that's still above
  its regular price, the report on the new file lists the added promotion.
- If NEW already exists, that's said before the product file is read, so there's no report even if the
  check would be incomplete. If NEW was written and then the report can't be printed, NEW stays.
- A replaced line keeps any byte-order marks that it began with. New lines end as the file's first line
  does, and a last line with no ending gets one if lines are added after it.
- A new line's code is quoted if it has a semicolon or a quote, and is in the encoding of its product's
  line. A rare Latin-1 code, such as `CAFÉ®`, would be read back as another code, so it's written in
  UTF-8.
