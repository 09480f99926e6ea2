# cube

Precomputes every subtotal of a game's installs and spending, and answers questions from the saved
file. The file is a Dwarf cube: a tree with a level for each category and an extra branch meaning
all, in which branches that cover the same rows share one node.

Build it with `stet build -o tmp/cube`, and then try it:

    $ tmp/cube build example/rows.csv -o tmp/installs.cube
    8 rows, 36 nodes, 27 distinct subtotals, 3,559 bytes

    $ tmp/cube total tmp/installs.cube country=US device=ios
    installs    spend  per install
         925  3422.60       3.7001

    $ tmp/cube drill tmp/installs.cube --by country,campaign --min-installs 50 --top 3
    country  campaign  installs    spend  per install
    US       castles        120   612.10       5.1008
    DE       castles         75   228.75       3.0500
    US       dragons       1715  4357.85       2.5410

    Listed 3 of 4 ranked groups.
    Not ranked: 2 groups below 50 installs, with 4 installs for 123.00 in all.

    $ tmp/cube build example/rows.csv -o tmp/installs.cube --categories week,device,campaign,country
    8 rows, 28 nodes, 27 distinct subtotals, 3,495 bytes

- `build` reads UTF-8 CSV with the columns `installs`, `spend` and one for each category, and
  ignores any others. `--categories` chooses the categories and their order, and is
  `country,campaign,device,week` by default. Each one that you add can double the cube.
  The last row needn't end its line, so an export that's cut off inside its last figure, with `12` for
  `12.50`, can't be told from a whole one.
- `total` adds up every category that has no filter.
- `drill` takes the same filters. By default it lists 10 groups, of at least 1 install each.
  With `--regions`, it lists a category's values by region.
- `info` lists a cube's categories.

Each option may be given once. For several categories, write `--by week,country`.

The exit code is 1 for bad rows or a damaged cube, 2 for a bad request or a file that can't be read,
and 3 if a cube or an answer couldn't be written. NOTES.md has the smaller rules.

## Filters
`total` and `drill` take these for any category, and for a cube in either version of the file.

| Filter | What it keeps |
|-|-|
| `country=US country=CA` | Any of these values |
| `country:not=US` | Every value but this; it may be repeated |
| `week:from=2026-W40` | This value and later ones |
| `week:to=2026-W43` | This value and earlier ones |
| `week:last=4` | The four latest values |

    $ tmp/cube drill tmp/installs.cube week:last=2 country:not=JP --by campaign --min-installs 50
    cube: week:last=2 keeps 2 values, from 2026-W51 to 2026-W52
    campaign  installs    spend  per install
    castles        195   840.85       4.3121
    dragons       2015  4760.84       2.3627

    Listed 2 of 2 ranked groups.
    Not ranked: 1 group below 50 installs, with 4 installs for 88.00 in all.

- Values are ordered by their bytes, so weeks need labels like `2026-W09`, and not `2026-W9`.
- A value is kept if it's one of its category's plain values, where any are given, and passes every
  `:not`, `:from` and `:to`. A row is kept if all of its values are.
- `:last` then takes the latest of those, so `week:to=2026-W50 week:last=4` gives the four weeks up to
  W50. It goes by the values in the whole cube, whatever the filters on other categories, and says on
  standard error which it kept.
- Everything after the first `=` is exact text, so `country=US,CA` is one value.
- A filtered category that's in `--by` lists only its kept values. Otherwise they're added together,
  and the minimum and the ranking go by those whole groups.
- A plain or `:not` value that's in no row gets a warning, and so does a category that keeps no value.

## Regions
`drill --regions FILE` lists regions in place of a category's values, for a cube in either version. The
file is CSV, read as the rows are. Its header is the category's name and then `region`, and each later
line puts a value in a region.

    $ cat example/regions.csv
    country,region
    DE,Europe and Asia
    JP,Europe and Asia

    $ tmp/cube drill tmp/installs.cube --by country --regions example/regions.csv
    country          installs    spend  per install
    US                   1839  5057.95       2.7504
    Europe and Asia       375   666.74       1.7780

    Listed 2 of 2 ranked groups.

- A region's values are added together first, so the minimum, the ranking and the lines under the
  table go by regions. A value that's in no region is listed as itself. Ties go by the listed names.
- It works for any category, so `iphone` and `ipad` can be listed as `iOS`. Values and names are exact
  text.
- Filters take the cube's own values, and come first: `country:not=DE` leaves Germany out of its region.
- If some of the file's values are in no row, one warning counts them and names the first.

These are refused with exit code 2:
- A file that can't be read, a bad header or a bad line. A line is also bad if it puts a value in a
  second region.
- A category that isn't in `--by`.
- A region that's named like one of the category's values, unless the file puts that value in a
  region. Otherwise `NA` could be North America or Namibia.

## Speed
These are for three years of a game's daily figures, on four cores. `bench/load.py` makes the rows,
and times the builds and a day's questions.

| Rows | Build | File | `total` | A usual `drill` | Listing every country, campaign and week |
|-|-|-|-|-|-|
| 20 million (1 GB), 4 categories | 0.8 s, 265 MB | 36 MB | 2 ms | 6 ms | 0.15 s, 130 MB |
| 5 million (350 MB), 6 categories | 1.3 s, 620 MB | 181 MB | 2 ms | 7 ms | 0.25 s, 130 MB |

A build reads a file in blocks, but it reads a pipe whole. It adds up repeated rows as they come if a
row's values can be numbered in 64 bits together. Otherwise it holds every row until it has read them
all: 8 million rows in eight categories of 100,000 values each took 1.7 GB.
A question reads only the parts of the cube that it needs.

On the 20 million rows, the last four weeks by country and campaign take 10 ms, or 70 ms from a cube in
version 1. A drill-down that adds several values together holds all of its groups in memory, whatever
`--top` is: `device:not=ipad --by country,campaign,week` takes 0.35 s and 135 MB.

A drill-down with `--regions` holds its groups too. In eight regions, `--by country` takes 3 ms, and
`--by country,campaign,week` 0.3 s and 80 MB. It also reads every value of the regions' category,
whatever the filters, which for 3 million values takes 2 s and 480 MB.

src/builder.stet explains how nodes are shared, and src/cube.stet describes the file.

## What's proved
Each of these is about one stage, for the calls that return. No proof joins them from the rows to
the answer. The longer proofs are in src/proofs/.

**Reading and building**
- A text is accepted as installs or as money just when it's well formed and fits in 64 bits, and it's
  read exactly. Whatever the fast reader gives for an unquoted cell is what that cell spells. Finding
  the cells, removing their quotes, and that the fast reader refuses no good cell, are only tested.
- The installs, charges and credits of all of a build's batches are added up exactly. Their sums are
  refused just when one doesn't fit in 64 bits, or the rows can't be counted in 32. That each row is
  in just one batch is only tested.
- Adding a row to an earlier one with the same label, as the rows are read, keeps each label's totals.
  Making the labels, and sorting and adding up the repeats that are left, are only tested.
- If installs and cents share a word, the words of any choice of the rows add up without overflow,
  and read back as the sums of those rows.
- A merged cell's amount is the sum of its parts', and a node's ALL is the sum of its cells. Which
  parts and cells those are is only tested.
- Packed numbers, and a block's subtotals, read back as they were written. Finding a block in the
  file, and the rest of a block of cells, are only tested.
- Nothing is saved until the rows have been accepted and the file at `--out` has then passed its
  check, and no other code changes a file. A block device, or a link to one, never passes. The rest of
  the check is only tested.
- Once the cube has been saved, the build's exit code is 0. A command that exits with 2 has changed no
  file.

**Answering**
- Adding two totals is exact, and two costs per install are compared as exact fractions.
- A category keeps just the values that pass all of its filters, each once, and `:last` keeps the
  latest N of those, or all if there are fewer. That's proved of the values' keys. Reading the filters
  and finding their keys are only tested.
- Testing 64 cells at a time leaves just those whose keys are kept. The rest of the walk, and adding
  up what it finds for `total`, are only tested.
- Given a category's values in order, each is listed under its region's name, or else as itself, and
  two share a name just when the file puts both in the same region. Regions are refused as ambiguous
  just when one is named like a value that's in no region. The names' keys are in the order of the
  names. Reading the values from the cube, and the warning of those in no row, are only tested.
- A line of regions is either used or refused, and never changes the region of an earlier line's
  value. Reading the CSV is only tested.
- With regions, a part's key in their category is replaced by that of its listed name, and its other
  keys and its figures are unchanged. Finding that category, and printing the names, are only tested.
- Where a group has several parts, each part that's added goes to its own group, exactly, and to no
  other. A ranking then gets each of those groups just once, with its whole total. Telling when groups
  have parts, and finding each part and its group, are only tested.
- Otherwise a ranking gets each subtotal that's marked in a block just once, even where 64 are added
  up or compared with the bar at a time. Marking the right subtotals, and reading each of their blocks
  once, are only tested.
- Of all the groups that it got, through every cut and join, a ranking never lists one below the
  minimum. It lists as many of the others as were asked for, or all of them if there are fewer, and
  none twice. They're in order of cost, then of more installs, and then of their keys, and no group
  that's left out should have come before one of them. Finding a group's keys, and that keys are in
  the order of their values, are only tested. The quick sort of a long list is checked on every call,
  and if that fails, the proved sort is used.
- A ranking's counts of ranked and unranked groups, and the sum of the unranked ones, are exact.
- A shown cost is the nearest at four places, with halves away from zero. The digits of installs,
  spending and cost are right, in a total and in a listing. Laying out the table and the lines under
  it is only tested.
- No file, even one with forged checksums, can crash the code that opens and walks a cube, short of
  running out of memory. That it can't crash the reading of a question, the ranking or the printing
  is only tested.

## What's only tested
- Every subtotal equals the sum of its rows, each set of rows has just one node on a level, and
  reordering the categories changes no answer. src/row_sets.tests gives each row a bit of its own, so
  that a subtotal names its rows. It tries every choice of rows with two values in three categories,
  and generated rows in up to six, in any order.
- Answers match a model that scans the rows, ties included.
- With generated filters, in any order and on either version of the file, an answer is byte for byte
  what a cube of just the kept rows gives with none. Warnings and refusals are tested by examples.
- With generated regions too, an answer is byte for byte what a cube gives whose kept rows have the
  regions' names in place of their values. A region has the figures that `total` gives for its values.
- test/large.py compares the whole output of builds, totals and drill-downs with Python's fractions
  and sets, for 400,000 rows in two orders, with each kind of filter and with regions. It does so with
  ordinary figures, tied ones, ones at the edges of 32 bits, and huge ones.
- The fast reader of CSV and the fast builder agree with plain ones, which are kept in
  src/plain_rows.tests and src/plain_dwarf.tests.
- A cube in the first version of the file gives the same answers as one that's built today.
- An option that's given twice is refused, however it's spelled, and no file is made or changed.
- Bad rows are refused, and a build that's killed or loses power leaves the old cube or the new one.
- Rows that are rewritten during a build aren't mixed with the old ones, as long as the file's size or
  time changes after it's opened.
- A changed byte in a cube gives an error or the right answer.
- A cube is refused just when a level has more cells than the limit. That's tried with small limits,
  since no test is large enough to reach the real one, which is what 32 bits can number.

## What's checked at run time
Checksums are checked on each part of the cube that a question reads. They catch accidents, and not
forgery.
