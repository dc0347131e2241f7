# Reviews
The owner has since decided on every gap below. The first review's 5 and 6, and the second's 1 to 3, are
mended, within the limits that README.md gives. The rest are accepted as they are.

## 2027-01-07, after `--nines` was added
**No bug was found.**

### What was tried
- 6,000 random stores, with and without `--nines`, against a new model written from the rules. The new
  file, each "was" and the families left alone all matched, and so did a fresh report on the new file.
- 12,000 files with odd codes (quotes, semicolons, control characters, Latin-1 among UTF-8), byte-order
  marks and line endings. Each was repriced to a clean report, or refused with 2.
- The largest amounts, counts and minimums, the years 0000 and 9999, malformed numbers and dates, and
  several time zones.
- NEW as the input, a link, a dangling link, a folder and a pipe. Six runs racing for one NEW, a NEW that
  appears during the run, a write that fails, slow standard input, and the report piped back in.
  Nothing was overwritten or left half written.
- 300,000 products that need 2.3 million new prices, a year of weekly promotions on 5,000 families,
  10,000 promotions on one single, and 3,000 packs of one single. None took over 9 seconds. The most
  memory was 1.9 GB, for a report of 800,000 dearer offers.

### For the owner to decide
Each of these follows the written rules, but could hurt. All were run with `--from 2027-01-08`, and all
end in "0 problems" and exit with 0.

1. **With `--nines`, a few centavos off a can become reais off a case.** Cans are 0,98, and 0,99 from 12
   up, and a case of 24 is 23,50. `--reprice` only brings the 0,99 to 0,98. With `--nines` that goes to
   0,89, and the case, which was fair, goes to 21,29. A can's promotion does the same: at 2,98, with
   3,25 from 12 up, it takes a case's fair promotion from 71,50 to 69,29. The ticket asks for larger
   packs to follow the moved price, but also to give away no more than is needed. Is this wanted?
2. **`--nines` doesn't always take the nearest 9, as the ticket asks.** Cans at 3,26 bring a six-pack to
   19,49, not 19,59. This is the open question in NOTES.md. The 9 above would be a dearer offer again,
   so the ticket can't be met along with rule 11.
3. **A wrong count that isn't doubted becomes a price cut.** A can is 370 g and 3,49. Its case of 24, at
   8,880 g and 79,90, is entered as 20, which the 25% for packaging lets pass. The plain check lists
   the case as dearer. `--reprice` lowers it to 69,80, and the only sign of the typo is gone. Should
   repricing be stricter about weights?
4. **A file that was cut short is repriced from the cut number.** If the last line, `price;L;12;3,25`,
   is cut to `price;L;12;3`, six-packs at 19,80 go to 18,00 from 2 up, where the whole file gives 19,50.
   The risk of a cut file was accepted before `--reprice` could write prices from one. Should a last
   line with no ending get a warning?
5. **A new regular price can raise a bill on a day that wasn't checked.** Cans are 3,25 from 12 up, and
   six-packs are 19,80, or 17,40 from January 15 to 17. After `--until 2027-01-08 --reprice`, two
   six-packs cost 39,00 on the 15th, and they were 34,80. README.md warns of this, but the run doesn't.
6. **Joining exports can lose a record.** If the first ends in `# end` with no line ending, `cat` puts
   the second's first record into that comment, even with a byte-order mark between them. So a six-pack
   at 29,80, against cans at 3,49, was never seen. Should a mark in mid-line make it a bad line?
7. **A UPC-E and its 12-digit form can be on two products.** 01234565 passes as an EAN-8, so it gets no
   advice, and it isn't matched with 012345000065. The owner has already accepted that the two forms
   aren't shared, but here nothing at all is reported.

Not tried: on a disk with neither hard links nor a rename that refuses a taken name, such as some shared
folders, Stet's `io.save_new` says that it could replace a NEW that another program has just created.
That's a narrow exception to rule 13.

## 2027-01-08, a second look at the same program
**No bug was found.** The last review was mostly about repricing, so this one looked hardest at the plain
report, and at mistakes that a store could make and still get a clean one.

### What was tried
- 8,000 random stores against a new model of the whole report, word for word: bad and shared barcodes,
  missing prices, loops, doubts, and dearer offers with their quantities, dates and unit prices. The files
  mixed quotes, padding, line endings and both ways to write amounts and dates, around a leap day. All
  matched.
- Each of those was repriced, about half with `--nines`. Repricing the new file changed nothing more.
  Shuffling the lines and mixing in another store's gave the same new prices.
- The same export twice, UTF-16, quotes and `#` in names, `#` in a code, and numbers as a spreadsheet
  spells them. Each was read rightly or reported.
- Missing, repeated and malformed options, Latin-1 and 255-byte file names, linked folders, closed input
  and output, and output to a full device.
- Twelve runs killed or interrupted while saving left a whole NEW or none, and the next run worked.
  Twenty whose input was replaced by a rename each repriced one whole version of it.
- 300,000 products on two placeholder barcodes, 150,000 loops, 2 million bad lines, lines of several MB,
  and five years of overlapping daily promotions each took under a second. Repricing 60,000 products
  with 5.2 million expired promotions (208 MB) took 8 seconds and 2.6 GB.

### For the owner to decide
These are besides the seven above, which are still open. Each follows the written rules, and ends in
"0 problems". All but the last were run with `--from 2027-01-08`.

1. **A case's barcode on the can isn't noticed, unless the case has it too.** With 7890000000017 and
   its case code 17890000000014 both on the can, and none on the case, a case rings up as one can. That's
   the spec's own example. Swapping the two barcodes passes as well. Should a 14-digit barcode that
   begins with 1 to 8 be doubted on a single?
2. **A case can still ring up for about one can, or one six-pack.** A case of 24 at 3,49 passes once
   cans have come down to 3,29. It also passes at 3,49 if the can has neither a price nor a barcode.
   And at the six-pack's 19,80 it's doubted if it's entered as 4 six-packs, but not as 24 cans. Should a
   pack be doubted when its unit price is far below the rest of its family's?
3. **A promotion that's dearer than the regular price passes.** Cans are 3,49, and a promotion of 2,99
   is typed as 29,90. By the till's rule a can then costs 29,90, but no bulk offer is dearer, so nothing
   is listed. Should it be?
4. **`--reprice` follows a pack into the wrong family.** A case of diet cans (3,99 each) at 89,90 names
   the ordinary can (2,99) as its contents. They weigh the same, so nothing is doubted, and the case is
   cut to 71,76. This is gap 3 above by another typo, and stricter weights wouldn't catch it.
5. **An added promotion outlives its reason.** Cans on promotion at 2,99 give six-packs one at 17,94. If
   the cans' promotion is then taken out of the new file, the six-packs' stays, and nothing marks it as
   added. If the cans' last day was typed as 2072, the six-packs' runs until 2072 too. Should added lines
   be marked, or a very long promotion doubted?
6. **A check that runs after midnight skips the day that's about to open.** With no `--from`, a run at
   00:15 on January 8 starts from the 9th. So six-packs at 19,80, against cans at 2,99 on the 8th alone,
   were missed. Only the date in the report's last line shows it. Should the default include today?
