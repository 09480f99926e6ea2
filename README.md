# cube

Precomputes every subtotal of a game's installs and spending, and answers questions from the saved
file. The file is a Dwarf cube: a tree with a level for each category and an extra branch meaning
all, in which branches that cover the same rows share one node.

Build it with `stet build -o tmp/cube`, and then try it:

    $ tmp/cube build example/rows.csv -o tmp/installs.cube
    8 rows, 36 nodes, 27 distinct subtotals, 1,176 bytes

    $ tmp/cube total tmp/installs.cube country=US device=ios
    installs    spend  per install
         925  3422.60       3.7001

    $ tmp/cube drill tmp/installs.cube --by country,campaign --min-installs 50 --top 3
    country  campaign  installs    spend  per install
    US       castles        120   612.10       5.1008
    DE       castles         75   228.75       3.0500
    US       dragons       1715  4357.85       2.5410

    Listed 3 of 4 ranked groups.
    Not ranked: 2 groups below 50 installs, with 4 installs for 123.00 in all.

    $ tmp/cube build example/rows.csv -o tmp/installs.cube --categories week,device,campaign,country
    8 rows, 28 nodes, 27 distinct subtotals, 1,168 bytes

- `build` reads UTF-8 CSV with the columns `installs`, `spend` and one for each category, and
  ignores any others. `--categories` chooses the categories and their order, and is
  `country,campaign,device,week` by default. Each one that you add can double the cube.
- `total` adds up every category that has no filter.
- `drill` takes the same filters. By default it lists 10 groups, of at least 1 install each.
- `info` lists a cube's categories.

The exit code is 1 for bad rows or a damaged cube, 2 for a bad request or a file that can't be read,
and 3 if something couldn't be written. NOTES.md has the smaller rules.

## Speed
These are for ten million random rows (over 400 MB of CSV) on four cores. A build holds everything
in memory, and a question reads only the pages of the file that it needs.

| Countries × campaigns × devices × weeks | Build | File | `total` | `drill` by all four |
|-|-|-|-|-|
| 60 × 500 × 4 × 104 | 4 s, 1.2 GB | 71 MB | under 10 ms | 0.5 s |
| 200 × 20,000 × 50 × 156 | 9 s, 1.8 GB | 242 MB | under 10 ms | 1.1 s |

src/dwarf.stet explains how nodes are shared, and src/cube.stet describes the file.

## What's proved
- Adding two totals is exact, and costs per install are compared as exact fractions.
- A ranking never lists a group below the minimum. It lists as many of the others as were asked for,
  or all of them if there are fewer, with the costliest first.
- Cutting a list of groups down never drops one that costs more than one it keeps. That the ranking
  as a whole finds the costliest, as it cuts its list again and again, is only tested.
- No file, even one with forged checksums, can crash the code that opens and walks a cube, short of
  running out of memory. The code that prints the answers is only tested.

## What's only tested
- Every subtotal equals the sum of its rows, and each set of rows has just one node on a level. Both
  are compared with a model that scans the rows, for every group of many small generated inputs.
- Drill-downs match that model, ties included, and reordering the categories changes no answer.
  test/large.py also compares answers for 400,000 rows with Python's fractions.
- Bad rows are refused, and a build that's killed or loses power leaves the old cube or the new one.

Checksums are checked at run time, on each page that a question reads. They catch accidents, and not
forgery.
