# cube

Precomputes every subtotal of a game's installs and spending, and answers questions from the saved
file. The file is a Dwarf cube: a tree with a level for each category and an extra branch meaning
all, in which branches that cover the same rows share one node.

Build it with `stet build -o tmp/cube`, and then try it:

    $ tmp/cube build example/rows.csv -o tmp/installs.cube
    8 rows, 36 nodes, 27 distinct subtotals, 3,559 bytes

    $ tmp/cube total tmp/installs.cube country=US device=ios
    installs    spend  per install
         925  3422.60       3.7001

    $ tmp/cube drill tmp/installs.cube --by country,campaign --min-installs 50 --top 3
    country  campaign  installs    spend  per install
    US       castles        120   612.10       5.1008
    DE       castles         75   228.75       3.0500
    US       dragons       1715  4357.85       2.5410

    Listed 3 of 4 ranked groups.
    Not ranked: 2 groups below 50 installs, with 4 installs for 123.00 in all.

    $ tmp/cube build example/rows.csv -o tmp/installs.cube --categories week,device,campaign,country
    8 rows, 28 nodes, 27 distinct subtotals, 3,495 bytes

- `build` reads UTF-8 CSV with the columns `installs`, `spend` and one for each category, and
  ignores any others. `--categories` chooses the categories and their order, and is
  `country,campaign,device,week` by default. Each one that you add can double the cube.
- `total` adds up every category that has no filter.
- `drill` takes the same filters. By default it lists 10 groups, of at least 1 install each.
- `info` lists a cube's categories.

The exit code is 1 for bad rows or a damaged cube, 2 for a bad request or a file that can't be read,
and 3 if something couldn't be written. NOTES.md has the smaller rules.

## Speed
These are for three years of a game's daily figures, on four cores. `bench/load.py` makes the rows,
and times the builds and a day's questions.

| Rows | Build | File | `total` | A usual `drill` | Listing every country, campaign and week |
|-|-|-|-|-|-|
| 20 million (1 GB), 4 categories | 0.8 s, 265 MB | 36 MB | 2 ms | 6 ms | 0.15 s, 130 MB |
| 5 million (350 MB), 6 categories | 1.3 s, 620 MB | 181 MB | 2 ms | 7 ms | 0.25 s, 130 MB |

A build reads a file in blocks and adds up repeated rows as they come, but it reads a pipe whole.
A question reads only the parts of the cube that it needs.

src/builder.stet explains how nodes are shared, and src/cube.stet describes the file.

## What's proved
- Adding two totals is exact, and two costs per install are compared as exact fractions. A build and
  a drill-down also add and compare many figures at once, in code that's only tested.
- A batch of rows' installs, charges and credits are added up exactly, and are refused just when a
  sum doesn't fit in 64 bits. That every row is in a batch is only tested.
- A ranking never lists a group below the minimum. It lists as many of the others as were asked for,
  or all of them if there are fewer, with the costliest first. Finding and counting the groups, and
  passing over those that are too cheap to be listed, are only tested. The order of a long list is
  checked on every call, and it's sorted again if that fails.
- Cutting a list of groups down never drops one that costs more than one it keeps. That the ranking
  as a whole finds the costliest, as it cuts its list again and again, is only tested. So is that
  sorting a long list repeats no group in place of another.
- No file, even one with forged checksums, can crash the code that opens and walks a cube, short of
  running out of memory. The code that ranks the groups and prints the answers is only tested.

## What's only tested
- Every subtotal equals the sum of its rows, and each set of rows has just one node on a level. Both
  are compared with a model that scans the rows, for every group of many small generated inputs.
- Drill-downs match that model, ties included, and reordering the categories changes no answer.
  test/large.py also compares answers for 400,000 rows with Python's fractions.
- The fast reader of CSV and the fast builder agree with plain ones, which are kept in
  src/plain_rows.tests and src/plain_dwarf.tests.
- A cube in the first version of the file gives the same answers as one that's built today.
- Bad rows are refused, and a build that's killed or loses power leaves the old cube or the new one.

Checksums are checked at run time, on each part of the cube that a question reads. They catch
accidents, and not forgery.
