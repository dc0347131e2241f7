# Wholesale Pack Price Checker

A cash-and-carry sells the same goods as singles, packs and cases, and one slip in its product file can
make a case ring up as one can, or cost more than its cans do loose. `packcheck` reads that file before
it goes to the tills, and lists such mistakes. It can also write a copy of the file in which the bulk
prices that were too high are lowered.

## An example
The file examples/cans.txt lists a can of 370 g, a pack of six cans and a case of four packs. A can costs
R$ 3,49, or R$ 3,25 for a customer who buys 12 or more, and the case is on promotion for three days.

    single;LATA;Guaraná 350 ml;370
    pack;FARDO;Fardo com 6;2240;6;LATA
    pack;CAIXA;Caixa com 24;9100;4;FARDO
    barcode;LATA;7890000000017
    price;LATA;1;3,49
    price;LATA;12;3,25
    price;FARDO;1;19,80
    price;CAIXA;1;76,80
    promo;CAIXA;1;69,60;2027-01-15;2027-01-17

Run `stet build`, which writes the program to tmp/main, and then check the file. The report says that two
six-packs cost more than twelve loose cans.

    $ tmp/main examples/cans.txt --from 2027-01-08
    Bulk offers dearer than loose items (1)
      line 7: FARDO (Fardo com 6) at R$ 19,80 for 6 units
        buying 2 or more costs R$ 3,30 a unit, against R$ 3,25 in 12 x LATA (line 6)
          from 2027-01-08 on

    Checked 3 products, at the prices in force from 2027-01-08 on: 1 problem.

Add `--reprice` to write a corrected copy. Here that's the same nine lines, and one more.

    $ tmp/main examples/cans.txt --from 2027-01-08 --reprice new.txt
    New prices (1)
      line 10: FARDO (Fardo com 6) at R$ 19,50 buying 2 or more (was R$ 19,80)

    Checked 3 products, at the prices in force from 2027-01-08 on: 0 problems.
    $ tail -n 1 new.txt
    price;FARDO;2;19,50

To see more kinds of mistake, check examples/store.txt in the same way.

## Words used here
- A **base unit** is one of the singles that a pack comes down to. The case above has 24 base units.
- A **family** is a single, and all the packs that come down to it and can be priced.
- A **regular price** has no dates, and a **promotion** has a first and a last day. A **quantity price**
  is a regular price with a minimum above one.
- A **checked day** is a day from `--from` to `--until`, including both. Without those options, it's any
  day from tomorrow on.
- A pack is **doubted** if its count, its weight or one of its prices is [hard to believe](#doubted-packs).
  The report lists it under "Implausible pack counts".

## Options and exit codes
| Option | What it sets | Default |
|-|-|-|
| `--from 2027-01-08` | The first checked day | tomorrow, in the machine's time zone |
| `--until 2027-01-31` | The last checked day | none |
| `--max-count N` | The largest plausible pack count | 1000 |
| `--packaging PERCENT` | How much packaging may add to the weight of a pack's contents | 25 |
| `--reprice NEW` | A file to write, with [new prices](#repricing) in place of the dearer offers | none |
| `--max-cut PERCENT` | How far `--reprice` may lower a price, from 0 to 100 | 30 |
| `--nines` | That the new prices from `--reprice` end in 9 | off |

The last two do nothing without `--reprice`. Give `-` as the file to read standard input.

The exit code is 0 if the report is clean, 1 if it lists problems, and 2 if the check is incomplete: an
option is wrong, the file is missing or has no products, or some lines couldn't be used. Those lines are
listed as left out, and the rest are still checked.

## The product file
It's UTF-8 or Latin-1 text, with a record on each line, in any order. `#` begins a comment line.

    single;CODE;NAME;GRAMS
    pack;CODE;NAME;GRAMS;COUNT;INNER_CODE
    barcode;CODE;BARCODE
    price;CODE;MINIMUM;PRICE
    promo;CODE;MINIMUM;PRICE;FIRST_DAY;LAST_DAY

- A pack holds COUNT of one other product, which may be a pack too. GRAMS may be empty.
- A product may have any number of barcodes, prices and promotions.
- PRICE is what one single or one whole pack costs when at least MINIMUM of them are bought. Write it
  as `1250,90` or `1250.90`, with no thousands separator.
- Days are `2027-01-08` or `08/01/2027`, and a promotion includes both.
- Put quotes around a name that has a semicolon.

The till is taken to charge the price with the highest minimum that the customer reaches. While a
promotion lasts, it replaces the regular price with the same minimum, and of two promotions the lower
wins.

## What the report lists
### Barcodes
- A barcode is bad unless it has 8, 12, 13 or 14 digits and the right check digit.
- A barcode is shared if it's on more than one product, with or without zeros at the front.
- A single can't carry a case's barcode, which has 14 digits, begins with 1 to 8, and has the right check
  digit. So enter a case as a pack, even if it's only sold whole.
- A product that has a barcode needs a regular price for one, which may be 0. A promotion or a quantity
  price isn't enough.

### Packs that can't be priced
A pack that contains itself, directly or through others, is listed and its prices aren't compared. The
same goes for any other pack whose base units can't be counted, such as one of an unlisted product.

### Doubted packs
A pack is doubted for any of these reasons. A promotion counts as a price if one of its days is checked.
- Its count is 1, or above `--max-count`.
- It's over 5% lighter than its contents, or heavier by more than `--packaging`.
- It has a price that's no more than the regular price for one of something inside it, however deep. For
  a quantity price or a promotion, it has to hold three or more of that thing, since two for the price
  of one is a fair offer.
- It has a price that, per base unit, is at most a third of the regular price for one of a smaller product
  in its family, whether or not that's inside it. That catches a case of 24 at the six-pack's price.

### Promotions dearer than the regular price
A promotion is listed if it's above the regular price for the same product and minimum, and on some
checked day it applies and no lower promotion with that minimum does. That alone neither causes nor
stops repricing, though the promotion may be a dearer bulk offer too.

### Bulk offers dearer than loose items
On each checked day, each price that the till charges is compared, per base unit, with each looser way to
buy the same goods: a smaller pack, a single, or the same product at a lower minimum. The looser price
has to be one that the customer earns without buying more. So cans that are cheaper from 12 up undercut
two six-packs, but not one.

It needn't be the price that the till would charge for that many in one sale. If cans are 3,00, and
4,00 from 6 up, a case of 12 at 42,00 is listed against the 3,00, though twelve cans at once cost
48,00. The 4,00 is listed too.

## Repricing
With `--reprice`, the program prints the new prices and the families that it left alone, and then the
usual report on the new file, whose exit code it takes. Read the new prices before you use them, since
repricing has [limits](#limits).

A family is only touched if the report lists a dearer bulk offer in it. From the smallest pack to the
largest, and from the lowest quantity up, a price that's undercut comes down to the highest price in
whole centavos that isn't. That's done first for the regular prices, as if there were no promotions, and
then for each checked day, by adding promotions. A price's "was" is what the original file charged for
that quantity: the regular price, or for a promotion, the highest price on its days.

A new regular price has no dates, so 19,50 from 2 up would take over from a promotion of 17,40 from 1 up.
From the first checked day on, even after `--until`, that's put right by another promotion, of 17,40
from 2 up.

With `--nines`, each new price is moved down to the nearest that ends in 9, so 19,50 becomes 19,49. So
does 19,58, since at 19,59 the offer would still be dearer. Higher quantities, larger packs and
promotions are worked out from the moved price, and it's the one that counts for `--max-cut` and for
doubts. A new price below 0,09 isn't moved, and a price that needs no change stays, whatever it ends in.

So that a typo doesn't spread, a whole family is left as it was, for the first of these that applies:
a pack is doubted, a price would fall from its "was" by more than `--max-cut`, or a pack would be
doubted at the new prices. Such families are listed under "Not repriced".

A regular price replaces the line with the same minimum, if there is one. Other new lines go last, and
every other line is kept byte for byte, at the same number. If NEW already exists or can't be written,
or the check is incomplete, nothing is written and the exit code is 2.

## Limits
### A clean report can miss these
- **With no `--from`, a run after midnight skips the day that's about to open.** At 00:15 on January 8,
  the check starts from the 9th, and only the report's last line shows it. Give `--from` at that hour.
- **A file that was cut short can go unnoticed.** It has no closing count of records, so if what's left
  is sound, it gets a clean report.
- **Joining exports can hide a record.** If the first ends in a comment with no line ending, the second's
  first record becomes part of it. That's only caught if the second begins with a byte-order mark.
- **A count that's a little off can pass.** If the weights are net, the default of 25% for packaging
  accepts a case of 24 that was entered as 20.
- **A cheap pack passes if nothing smaller has a regular price for one.**
- **A promotion whose minimum has no regular price is only compared as a bulk offer.**
- **A UPC-E and its 12-digit form don't count as a shared barcode.** Eight digits are read as an EAN-8,
  so write a short UPC-E in its 12-digit form.

### Repricing can do harm in these ways
- **It follows a typo that isn't doubted.** If cans are 3,49, and their case of 24 at 79,90 was entered as
  20, the case is lowered to 69,80 and the only sign of the typo is gone. The same can happen to a pack
  that names the wrong single, or after a last price that was cut short.
- **Added promotions aren't marked.** They look like any other line of the new file. If you take out or
  shorten the promotion that caused one, the added one stays until you change it too.
- **A new regular price also affects days that weren't checked.** Before the first checked day it can
  raise a bill. After `--until` it raises none, but dearer offers aren't mended. So check all the days on
  which the file will be used.
- **`--nines` can give away much more than 9 centavos,** since larger packs follow the moved price. Cans
  moved from 0,98 to 0,89 bring a case of 24 from 23,50 to 21,29.

### Files and output
- There are no mixed packs. A kit of different products has no unit price, so list it as a single.
- A rare Latin-1 line is valid UTF-8 too, and is garbled: `NESCAFÉ®` is shown as `NESCAFɮ`.
- A run that's killed can leave a hidden temporary file beside NEW.
- On some shared folders, a file that another program creates at NEW in the instant of saving could be
  replaced.
- A closed output pipe, as with `| head`, ends the run early with 141.

### Time and memory
A file of a million lines, with 300,000 products, takes about 1.5 seconds and 300 MB. For one single
and its packs, the time grows with the square of the number of prices that apply at once, times the
number of days on which they change. So 10,000 one-day promotions take under a second, but 2,000 on a
product that also has 2,000 quantity prices take about 40 seconds. Doubting a price opens its pack
layer by layer, so 3,000 promotions on a pack that's nested 200,000 deep take about 5 seconds.

Repricing 300,000 products, with 600,000 new prices, takes about 3 seconds and 650 MB. The same square
applies to the new file's prices: a family that needs 1,000 new promotions on each of 500 days takes
about 11 seconds. For a product whose prices change, the days after `--until` count too.

Memory grows in the same way if most of those prices undercut each other. A single and a pack with 300
such quantity prices each, and 300 one-day promotions, take about 3 GB.

## What's proved, and what's only tested
### Proved
The compiler proves the rules below for every input. The proofs start once a line has been read as a
record. They stop at what's found and the prices that are chosen, before those are written out in the
report or the new file. They take the till to work as described above. They're about runs that finish,
and don't show that the program can't crash or hang.

- **Lines.** Each line is either read or listed as left out. A record that's read, and isn't left out,
  is kept unchanged for the product that it names. A line with a byte-order mark, other than those that
  it begins with, is always left out.
- **Check digits.** A barcode passes just when it has 8, 12, 13 or 14 digits and the right GS1 check
  digit. One that passes never does with a digit changed. A suggested check digit is the one that makes
  it pass. A 12-digit form is only suggested if it passes.
- **Shared barcodes.** Two products' barcodes that are the same, apart from any zeros at the front,
  are found together, and no others are.
- **Missing prices.** A product is found to scan with no price just when it has a barcode and no
  regular price for one, unless it's a pack that can't be priced. Each is found once, in order.
- **Loops.** A pack is found to be on a loop just when it contains itself, and then it's never priced.
- **Base units.** A pack has its count times the base units of what it holds, or else it's found with a
  true reason why it can't be priced.
- **Prices.** Every price is compared as it was read, except those of packs that can't be priced. A
  dearer offer is found for just the quantities and checked days at which it costs more per unit, with
  no rounding, than a looser price that the till charges that day.
- **Bills.** If the same goods ring up for less in one sale of a smaller pack, the dearer price is
  found. When one is found, the same goods do cost less at the looser price, bought in lots of its
  minimum, if those lots add up exactly. That may take several sales.
- **Dearer promotions.** A promotion is found just when it's above the regular price for its product and
  minimum, and is the lowest promotion with that minimum on a checked day, unless its pack can't be
  priced. So with a clean report, no promotion rings up above that regular price on a checked day.
- **Cases priced as one.** A pack that can be priced is doubted if its regular price for one is no more
  than that of anything inside it, however deep. So is one whose quantity price, or promotion on a day
  that's checked, is no more than the regular price for one of something that it holds three or more
  of. The report is then never clean.
- **Cases at a third of the price.** A pack is doubted if it has a price on a checked day that, per base
  unit, is at most a third of the regular price for one of a smaller product with the same single. The
  report is then never clean.
- **Weights.** The test of whether a weight is within the allowed range is exact, and can't overflow.
- **The verdict.** It's "incomplete" just when a line was left out or there are no products. Otherwise
  it's "clean" just when there's no bad or shared barcode, no case's barcode on a single, no product
  with a barcode and no regular price for one, no pack that can't be priced, no dearer promotion or bulk
  offer, and no pack that the checker doubts.
- **The exit code.** Once the options are accepted, it's 2 unless the file was read to its end and the
  whole report was printed. Then it's the code of that report's verdict. With `--reprice`, a complete
  check reports on the new file, or exits with 2 and no report if that can't be saved.
- **What's written.** Nothing is written without `--reprice`, or if the check is incomplete. NEW is saved
  only if its name is free. It's removed again only if saving failed and it holds just the new bytes.
- **Repricing's arithmetic.** Given one looser price, the most that a pack may cost is worked out to the
  centavo, along with the quantity from which that applies. So is whether a cut is over `--max-cut`.
  That the new prices are the highest allowed, and keep within `--max-cut`, is only tested.
- **Prices that end in 9.** With `--nines`, every new price of 0,09 or more ends in 9, regular or
  promotion. Moving one price gives the highest ending in 9 that isn't above it, at most 9 centavos
  less.

### Checked on every run
- A unit price that's printed as dearer than another really is.
- On the checked days, a repriced file has no dearer bulk offer outside the families under "Not
  repriced". From the first of them on, even after `--until`, no quantity of a priceable product costs
  more than before or loses its price. The new bytes are read back and audited on every run, before
  they're saved. The audit is proved to pass only if both rules hold, and otherwise the run stops with
  101 and writes nothing. That the new prices always pass is only tested.

### Only tested
- Tests check that a line's cells, amounts and dates are read rightly, and that only comments and empty
  lines are passed over.
- Generated files check that no line is left out without a reason, that no record is kept twice or made
  up, and that a product keeps just one regular price for each minimum.
- Generated UPC-As are shortened, to check that a UPC-E which fails is recognized, and that the suggested
  12 digits are its own.
- A plain model that opens each pack by hand checks which other counts are doubted, that a fair price
  isn't, what each doubt names, and their order.
- The report's text is only tested. The lines, quantities and dates that it prints for dearer offers are
  read back and compared with a plain model that tries each quantity on each day, and so are the lines
  for dearer promotions. Unit prices are tried on generated amounts, and the rest on examples.
- A plain model that takes off a centavo at a time checks the new prices, their "was", which families are
  left alone and why, and the order and wording of the changes, with and without `--nines`.
- Tests check that other lines are kept byte for byte, how new lines are spelled and ended, and that a
  failing disk, a kill or a power cut leaves no partial file at NEW.
- Examples check the options, the default first day, and which number each verdict exits with.

To run the proofs and the tests, use `stet prove --thorough` and `stet test --thorough --scripts`.
