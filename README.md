# cube

Precomputes every subtotal of a game's installs and spending, and answers questions from the saved
file. The file is a Dwarf cube: a tree with a level for each category and an extra branch meaning
all, in which branches that cover the same rows share one node.

Build it with `stet build -o tmp/cube`, and then try it:

    $ tmp/cube build example/rows.csv -o tmp/installs.cube
    8 rows, 36 nodes, 27 distinct subtotals, 3,559 bytes

    $ tmp/cube total tmp/installs.cube country=US device=ios
    installs    spend  per install
         925  3422.60       3.7001

    $ tmp/cube drill tmp/installs.cube --by country,campaign --min-installs 50 --top 3
    country  campaign  installs    spend  per install
    US       castles        120   612.10       5.1008
    DE       castles         75   228.75       3.0500
    US       dragons       1715  4357.85       2.5410

    Listed 3 of 4 ranked groups.
    Not ranked: 2 groups below 50 installs, with 4 installs for 123.00 in all.

    $ tmp/cube build example/rows.csv -o tmp/installs.cube --categories week,device,campaign,country
    8 rows, 28 nodes, 27 distinct subtotals, 3,495 bytes

- `build` reads UTF-8 CSV with the columns `installs`, `spend` and one for each category, and
  ignores any others. `--categories` chooses the categories and their order, and is
  `country,campaign,device,week` by default. Each one that you add can double the cube.
  The last row needn't end its line, so an export that's cut off inside its last figure, with `12` for
  `12.50`, can't be told from a whole one.
- `total` adds up every category that has no filter.
- `drill` takes the same filters. By default it lists 10 groups, of at least 1 install each.
  With `--regions`, it lists a category's values by region.
- `info` lists a cube's categories.

Each option may be given once. For several categories, write `--by week,country`.

The exit code is 1 for bad rows or a damaged cube, 2 for a bad request or a file that can't be read,
and 3 if a cube or an answer couldn't be written. NOTES.md has the smaller rules.

## Filters
`total` and `drill` take these for any category, and for a cube in either version of the file.

| Filter | What it keeps |
|-|-|
| `country=US country=CA` | Any of these values |
| `country:not=US` | Every value but this; it may be repeated |
| `week:from=2026-W40` | This value and later ones |
| `week:to=2026-W43` | This value and earlier ones |
| `week:last=4` | The four latest values |

    $ tmp/cube drill tmp/installs.cube week:last=2 country:not=JP --by campaign --min-installs 50
    cube: week:last=2 keeps 2 values, from 2026-W51 to 2026-W52
    campaign  installs    spend  per install
    castles        195   840.85       4.3121
    dragons       2015  4760.84       2.3627

    Listed 2 of 2 ranked groups.
    Not ranked: 1 group below 50 installs, with 4 installs for 88.00 in all.

- Values are ordered by their bytes, so weeks need labels like `2026-W09`, and not `2026-W9`.
- A value is kept if it's one of its category's plain values, where any are given, and passes every
  `:not`, `:from` and `:to`. A row is kept if all of its values are.
- `:last` then takes the latest of those, so `week:to=2026-W50 week:last=4` gives the four weeks up to
  W50. It goes by the values in the whole cube, whatever the filters on other categories, and says on
  standard error which it kept.
- Everything after the first `=` is exact text, so `country=US,CA` is one value.
- A filtered category that's in `--by` lists only its kept values. Otherwise they're added together,
  and the minimum and the ranking go by those whole groups.
- A plain or `:not` value that's in no row gets a warning, and so does a category that keeps no value.

## Regions
`drill --regions FILE` lists regions in place of a category's values, for a cube in either version. The
file is CSV, read as the rows are. Its header is the category's name and then `region`, and each later
line puts a value in a region.

    $ cat example/regions.csv
    country,region
    DE,Europe and Asia
    JP,Europe and Asia

    $ tmp/cube drill tmp/installs.cube --by country --regions example/regions.csv
    country          installs    spend  per install
    US                   1839  5057.95       2.7504
    Europe and Asia       375   666.74       1.7780

    Listed 2 of 2 ranked groups.

- A region's values are added together first, so the minimum, the ranking and the lines under the
  table go by regions. A value that's in no region is listed as itself. Ties go by the listed names.
- It works for any category, so `iphone` and `ipad` can be listed as `iOS`. Values and names are exact
  text.
- Filters take the cube's own values, and come first: `country:not=DE` leaves Germany out of its region.
- If some of the file's values are in no row, one warning counts them and names the first.

These are refused with exit code 2:
- A file that can't be read, a bad header or a bad line. A line is also bad if it puts a value in a
  second region.
- A category that isn't in `--by`.
- A region that's named like one of the category's values, unless the file puts that value in a
  region. Otherwise `NA` could be North America or Namibia.

## Speed
These are for three years of a game's daily figures, on four cores. `bench/load.py` makes the rows,
and times the builds and a day's questions.

| Rows | Build | File | `total` | A usual `drill` | Listing every country, campaign and week |
|-|-|-|-|-|-|
| 20 million (1 GB), 4 categories | 0.8 s, 265 MB | 36 MB | 2 ms | 6 ms | 0.15 s, 130 MB |
| 5 million (350 MB), 6 categories | 1.3 s, 620 MB | 181 MB | 2 ms | 7 ms | 0.25 s, 130 MB |

A build reads a file in blocks, but it reads a pipe whole. It adds up repeated rows as they come if a
row's values can be numbered in 64 bits together. Otherwise it holds every row until it has read them
all: 8 million rows in eight categories of 100,000 values each took 1.7 GB.
A question reads only the parts of the cube that it needs.

On the 20 million rows, the last four weeks by country and campaign take 10 ms, or 70 ms from a cube in
version 1. A drill-down that adds several values together holds all of its groups in memory, whatever
`--top` is: `device:not=ipad --by country,campaign,week` takes 0.35 s and 135 MB.

A drill-down with `--regions` holds its groups too. In eight regions, `--by country` takes 3 ms, and
`--by country,campaign,week` 0.3 s and 80 MB. It also reads every value of the regions' category,
whatever the filters, which for 3 million values takes 2 s and 480 MB.

src/builder.stet explains how nodes are shared, and src/cube.stet describes the file.

## What's proved
The proofs cover single steps of a build or an answer, and say what holds when that step finishes. No
proof joins the steps, so it's only tested that a printed subtotal is the sum of its rows. Each rule below
names the work beside it that's only tested. The longer proofs are in src/proofs/.

**Reading and building**
- Installs and amounts of money are accepted just when they're well formed and fit in 64 bits, and are
  read exactly. A shortcut for unquoted figures never gives a different number. Splitting the CSV into
  cells, removing quotes, and that the shortcut refuses no good figure, are only tested.
- The installs, charges and credits of the rows that were read are added up exactly. They're refused as
  too large just when one of those sums doesn't fit in 64 bits, or the rows can't be counted in 32. That
  each row is read just once is only tested.
- When a row is added to an earlier one with the same values, during reading, no figure is lost or
  counted twice. Numbering the values, and adding up the repeats that are left afterwards, are only
  tested.
- A build may keep installs and cents together in one number. Any choice of the rows still adds up
  exactly that way, without overflow.
- Each subtotal that's made from smaller ones is their exact sum. Choosing the smaller ones is only
  tested.
- A block of subtotals in the file reads back as it was written, and so does a block's list of packed
  numbers. The rest of the file is only tested: the categories' names and values, the tree's shape,
  finding the right block, and all of a cube in version 1.
- Nothing is saved until the rows have been accepted and the file at `--out` has then been checked, and
  no other code changes a file. A disk (a block device), or a link to one, never passes that check. That
  your rows, or any other file that isn't a cube, never pass is only tested.
- If saving the cube succeeds, the build exits with 0. A command that exits with 2 has changed no file.
  Neither is a promise about exit code 3: if the disk fails at the end of a save, the new cube may
  already be in place.

**Filters and regions**

Here and in the ranking, a value's *key* is its place among its category's sorted values. Sorting the
values, and turning a value into its key or back, are only tested.

- A category keeps just the keys that pass all of its filters, each once. `:last` keeps the latest N of
  those, or all if there are fewer. Reading the filters that you typed is only tested.
- In a cube of version 2, the step that checks branches against the kept keys leaves just the right ones.
  The rest of the walk down the tree, and adding up what it finds for `total`, are only tested.
- Each value is listed under its region's name, or else as itself, and two are added together just when
  the file puts both in the same region. Regions are refused as ambiguous just when one is named like a
  value that's in no region. The listed names get keys in their own order, so that ties can go by them.
  The warning about values that are in no row is only tested.
- Each line of regions is either used or refused, and never moves a value out of the region that an
  earlier line gave it. Reading the CSV is only tested.
- Moving a subtotal to its region changes neither its figures nor its values in other categories.
  Finding the regions' category among those in `--by` is only tested.

**Ranking and printing**
- Adding two totals is exact, and two costs per install are compared as exact fractions.
- With filters or regions, a group may be made of several subtotals. Each one that's found is added
  exactly, to its own group and no other, and each group is then ranked once, by its whole total.
  Telling when that's needed, and finding those subtotals and their groups, are only tested.
- Where each group is a single subtotal, reading a block of them hands each wanted one to the ranking
  just once. Choosing the wanted ones, and reading each block once, are only tested. So is this whole
  step for a cube in version 1.
- Of the groups that are handed to the ranking, none below the minimum is listed. As many of the others
  are listed as you asked for, or all if there are fewer, and none twice. The costliest come first, ties
  go by more installs and then by keys, and no group that's left out should have come before one that's
  listed. Finding a group's keys is only tested. A long list is sorted by a faster method, whose order
  is checked on every call. If that check fails, the proved sort is used.
- The counts of ranked and unranked groups, and the total of the unranked ones, are exact for the groups
  that were handed to the ranking.
- A shown cost is the nearest at four places, with halves away from zero. The digits of installs,
  spending and cost are right, in a total and in a listing. Putting each group's names beside its
  figures, laying out the table, and the lines under it, are only tested.

**Damaged cubes**
- No file, even one with forged checksums, can crash the code that opens a cube and walks down its tree,
  short of running out of memory. That it can't crash the handling of filters, the ranking or the
  printing is only tested. So is that a damaged cube never gives a wrong number.

## What's only tested
- Every subtotal equals the sum of its rows, each set of rows has just one node on a level, and
  reordering the categories changes no answer. src/row_sets.tests gives each row a bit of its own, so
  that a subtotal names its rows. It tries every choice of rows with two values in three categories,
  and generated rows in up to six, in any order.
- Answers match a model that scans the rows, ties included.
- With generated filters, in any order and on either version of the file, an answer is byte for byte
  what a cube of just the kept rows gives with none. Warnings and refusals are tested by examples.
- With generated regions too, an answer is byte for byte what a cube gives whose kept rows have the
  regions' names in place of their values. A region has the figures that `total` gives for its values.
- test/large.py compares the whole output of builds, totals and drill-downs with Python's fractions
  and sets, for 400,000 rows in two orders, with each kind of filter and with regions. It does so with
  ordinary figures, tied ones, ones at the edges of 32 bits, and huge ones.
- The fast reader of CSV and the fast builder agree with plain ones, which are kept in
  src/plain_rows.tests and src/plain_dwarf.tests.
- A cube in the first version of the file gives the same answers as one that's built today.
- An option that's given twice is refused, however it's spelled, and no file is made or changed.
- Bad rows are refused, and a build that's killed or loses power leaves the old cube or the new one.
- Rows that are rewritten during a build aren't mixed with the old ones, as long as the file's size or
  time changes after it's opened.
- A changed byte in a cube gives an error or the right answer.
- A cube is refused just when a level has more cells than the limit. That's tried with small limits,
  since no test is large enough to reach the real one, which is what 32 bits can number.

## What's checked at run time
Checksums are checked on each part of the cube that a question reads. They catch accidents, and not
forgery.
