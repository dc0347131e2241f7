# Notes

## Open questions for the owner
None.

## Rules that must always hold
1. A bulk offer is listed when it costs more per unit than a looser way to buy the same goods, and
   only then. The smallest fraction of a centavo counts, and a tie doesn't.
2. For bulk offers, two prices are compared only on days when the till would charge both. Whether a
   pack's price is believable is another question, and there it doesn't matter whether a promotion
   displaces either price.
3. A pack that contains itself, directly or through others, is reported and never priced.
4. A pack's base units are its count times the base units of what it holds.
5. A barcode with one mistyped digit never passes, and a correct EAN-8, UPC-A, EAN-13 or GTIN-14 is
   never called bad.
6. A barcode that rings up two products is reported, however many zeros it's padded with.
7. A file that couldn't be read in full never gets a clean report.
8. A pack of three or more at no more than the regular price of one never gets a clean report, whether
   that's its regular price, a quantity price, or a promotion on a day that's checked.
9. A file in which a product has a barcode and no regular price for one never gets a clean report.
10. Eight digits pass only as an EAN-8, and a barcode that the report says to write does pass.
11. On the checked days, a repriced file has no dearer bulk offer outside the families under "Not
    repriced".
12. From the first checked day on, even after `--until`, no quantity of any product costs more in a
    repriced file than before, or loses its price.
13. Nothing is ever overwritten. Nothing is written without `--reprice`, or if the check is incomplete.
14. With `--nines`, every new price of R$ 0,09 or more ends in 9.
15. A file in which a single has a case's barcode never gets a clean report.
16. Nor does one in which a pack's price, per base unit, is at most a third of the regular price for one
    of a smaller product in its family. A promotion counts if one of its days is checked.
17. Nor does one in which, on a checked day, the till charges a promotion that's above the regular price
    for the same product and minimum.
18. Nor does one that has a byte-order mark past the start of a line.

## Other rules
- The owner has accepted what README.md gives as the file's layout and the till's rule, and that a loose
  price counts even if it takes several sales to get it. The gaps that remain in REVIEWS.md are accepted
  too.
- Codes are matched exactly, so `a1` and `A1` are two products. Spaces around a cell are dropped.
- Lines end in LF or CR LF. One with a CR in the middle is a bad line, even if that's between quotes.
- Any number of byte-order marks are dropped at the start of a line. A mark's three bytes anywhere else
  make it a bad line, even after a space, between quotes or among Latin-1. If it also has a CR in the
  middle, that's the reason given.
- Each line is read as UTF-8 if it can be, and otherwise as Latin-1, so a file may mix the two. A rare
  Latin-1 line is valid as both, and is garbled: `NESCAFÉ®` is shown as `NESCAFɮ`.
- Empty cells at the end of a line are dropped, so `single;A;;` and `barcode;A;` are bad lines. So is a
  comment that a spreadsheet has put in quotes.
- A second listing of a code, or a second regular price for the same product and minimum, is a bad
  line, and the first one stands. So is a barcode or a price for a code that isn't listed.
- A weight of 0 means that it isn't known. A pack is weighed against the outermost thing in it that has
  a weight.
- A pack is reported and not priced if its count is 0, if it holds an unlisted product or a pack that
  can't be priced, or if its base units don't fit in 63 bits. A count that's merely implausible is
  still used for prices.
- A pack is doubted if its count is 1 or above `--max-count`, if it's over 5% lighter than its contents
  or heavier by more than `--packaging`, or if its regular price for one is no more than that of one of
  the things in it, however deep. The default of 25% lets a case of 24 that was entered as 20 pass, if
  the weights are net.
- A doubt that a pack costs no more than one names the outermost thing inside that fits the rule. Each
  such quantity price or promotion is one problem, and they follow the doubts above, in line order.
- A pack's prices at a third of a smaller product's come last, in line order, and skip any price that's
  already doubted. Each names the smaller product that's dearest per unit, and of equals the one whose
  price line comes first. A doubt about the pack's count or weight skips no price.
- A doubted price is still compared as a bulk offer. A pack that can't be priced gets no doubts.
- Only the price per unit matters, so a pack is compared with smaller packs whose size doesn't divide
  its own. It's never compared with a larger pack, or with another product of the same size.
- There are no mixed packs. A kit of different products has no unit price, so it's listed as a single.
- A price of 0 is accepted, and is compared like any other.
- A product that scans with no price is one problem, given by its own line, in the file's order. It's
  listed even if its barcode is bad, but not for a line that was left out, nor if it's a pack that can't
  be priced.
- Where eight digits fail, begin with 0, and have a 12-digit form that passes, the advice is to write
  that form. For `0abcdefK` it's `0abf0000cdeK` if f is 0, 1 or 2, `0abc00000deK` if it's 3,
  `0abcd00000eK` if it's 4, and otherwise `0abcde0000fK`. A mistyped EAN-8 can get that advice too. The
  two forms don't count as a shared barcode.
- A store's own short codes, and words such as SEM GTIN, are bad barcodes. Leave those lines out.
- Each case barcode on a single, and each promotion above its regular price, is one problem, in line
  order. It counts again if it's also shared, or a dearer bulk offer. Equal promotions don't hide each
  other, and those of a pack that can't be priced aren't listed.
- A dearer price counts as one problem, however many prices undercut it.
- Unit prices are shown cut off and not rounded, and end in `...` if they have more digits.
- "Not repriced" lists only families that have a dearer offer. A family is repriced in full, so a
  regular price that a promotion hides on every checked day is lowered along with the rest.
- `--max-cut` is a whole number, and a cut of exactly that much is allowed. It does nothing without
  `--reprice`.
- With `--nines`, each new price is moved as it's set, to the highest that ends in 9 and isn't above it.
  One below R$ 0,09 isn't moved. Higher quantities, larger packs, promotions, `--max-cut`, doubts and
  the sharing of a line by consecutive days all go by the moved price.
- `--nines` only moves prices down, even a regular price that promotions hide on every checked day.
- A promotion that's only added to keep an old one's price at a higher quantity is a new price too, so
  `--nines` makes it 17,39 where the old one is 17,40.
- A promotion that's added after `--until` counts for `--max-cut`, and shares a line with consecutive
  days, checked or not. Like any promotion, it's only doubted if one of its days is checked.
- A promotion that's a dearer bulk offer only comes down until it isn't undercut. If that's still above
  its regular price, the report on the new file lists the added promotion.
- If NEW already exists, that's said before the product file is read, so there's no report even if the
  check would be incomplete. If NEW was written and then the report can't be printed, NEW stays.
- A replaced line keeps any byte-order mark that it began with. A last line with no ending gets one if
  lines are added after it.
- A new line's code is quoted if it has a semicolon or a quote. A rare Latin-1 code, such as `CAFÉ®`,
  would be read as other text on a line of its own, so it's written in UTF-8 to keep rule 11.
