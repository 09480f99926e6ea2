# Reviews

## 2027-01-07, at f3ebdd7
I found one bug, which few users could meet. The rest is for the owner to decide.

### Bug: a plain or `:not` filter misses a value with a character from U+10FE80 to U+10FEFF
These 128 are private-use characters. They're valid UTF-8, and a build accepts them. In bash:

    $ v=$'a\xf4\x8f\xba\x80'
    $ printf 'campaign,installs,spend\n%s,4,10.00\nb,1,1.00\n' "$v" > rows.csv
    $ tmp/main build rows.csv -o c.cube --categories campaign

| Question | The right answer | What it gave, with exit code 0 |
|-|-|-|
| `total c.cube "campaign=$v"` | 4 installs for 10.00 | 0 for 0.00, and a warning that no row has the value |
| `total c.cube "campaign:not=$v"` | 1 for 1.00 | 5 for 11.00, and the same warning |
| `total c.cube campaign=$'a\x80'` | 0 for 0.00, and a warning | 4 for 10.00, and no warning |

NOTES.md says that values are exact text, and that the rows which the filters keep count, and no others
(rule 9). Every other character that an argument can hold was matched, and `:to` kept this value.

### For the owner to decide
Each of these follows README.md or NOTES.md, and exits with 0, but could mislead you or lose data. The
figures are from example/rows.csv, which has 2,214 installs for 5724.69.

1. **A line of totals counts as a row.** With `Total,,,,2214,5724.69` at the end, as an ad network's
   export may have, `total` gives 4,428 installs for 11449.38, with no warning. So does having the same
   rows twice, as from exports that overlap. Should a build warn of empty values, or of identical rows?
2. **An export that's cut short replaces a good cube.** `head -c -5 example/rows.csv` builds, with 3.00 in
   place of Japan's 35.00. Just the header builds too, and leaves an empty cube where the good one was.
   Should a build warn when the last line has no ending, and refuse to replace a cube with no rows?
3. **A span that's spelled unlike the weeks keeps the wrong ones, with no warning.** `week:from=2026-12-21`,
   `week:to=W51` and `week:from=` each keep every week. With weeks from `2026-W8` to `2026-W11`,
   `week:from=2026-W10` keeps all four. (`week:last=2` keeps W8 and W9, but says so.) Should `:from` and
   `:to` say what they kept, as `:last` does?
4. **Two groups can be listed under names that look the same.** A space or U+200E after one line's `Europe`
   in a file of regions splits the region in two, with no warning. A region `US ` isn't refused as
   ambiguous, and the table then has two lines that read `US`. Should such names be shown in quotes?
5. **A file that's put at `--out` while the cube is being written is lost.** I wrote a text file there once
   the build's hidden file had appeared, and the cube replaced it. The largest build that I tried took 35 s.

### What I tried, and found right
- About 100,000 totals and drill-downs against a model in Python, on 2,600 generated files. They had up to
  200,000 rows or 70 categories, odd text, ties and figures at the edges of 32 and 64 bits. Each was built
  in two orders, sometimes from a pipe or as version 1, and asked with every kind of filter and with regions.
- 17,000 files of rows with stray quotes, commas, CRs or bytes, some at the joins of a large file's pieces.
  Each was refused or read as a strict reader would. Bad files of regions were refused, with their lines.
- 3,000 cubes of both versions that were damaged or cut short. Each gave an error or the right answer.
- Two builds of one cube at once with questions running, a cube copied over during a question, a build
  that's killed, and rows that are cut, added to or replaced during a build.
- Links, hard links, named pipes, a full device, a limit on file size and closed streams. A cube can't be
  read from a pipe, which is refused with exit code 2.
- 180 million rows in 4.7 GB, a cube of 5.2 GB, 3,000 categories, 2 million tied groups and 50,000 filters.
  None was slow for its size.

I didn't try a build as a user without write access, or on a disk that fails.

## 2027-01-07, at 4af79e1
I looked where the review above didn't, and found no new bug. The code hasn't changed, so its bug and its
five questions are still open.

### For the owner to decide
Each of these follows README.md or NOTES.md, but could mislead you or cost you.

6. **Values whose region is left blank become one group with no name.** With the lines `DE,` and `JP,` in a
   file of regions, as from a sheet that's half filled in, `--by country` lists a nameless line of 375
   installs for 666.74, with no warning. Should a blank region be refused, or mean "in no region"?
7. **A week that's blank or `unknown` falls inside a span.** Add `US,dragons,ios,unknown,1000,9000.00` to
   example/rows.csv, and `week:from=2026-W52` gives 1,584 installs for 11388.35, up from 584 for 2388.35,
   with no warning. A blank week is kept by any `:to` that has no `:from`. A yes to question 3 would show it.
8. **Many categories can use up the memory, with no warning.** A million rows (76 MB) with 3 to 2,000 values
   in each category took 1.8 GB with 10 categories and 14 GB with 14. With 16, I stopped the build at 16 GB.
   Under `ulimit -v`, a build stops with exit code 102, which README.md doesn't list, and the old cube is
   kept. Should a build refuse beforehand, or README.md give such figures?
9. **A build that's stopped leaves a hidden file as large as what it had written.** Ctrl-C after 4 s left
   388 MB in `.z.cube.0f62248b2abdb054.saving~`. A kill or a lack of memory leaves one too. The next build
   to the same `--out` removes it, but a build to another name doesn't. Should Ctrl-C remove it?
10. **When the disk fails, the message doesn't say which cube you have.** I failed each of a save's two syncs
    in turn. Both gave exit code 3 and `"o.cube": the system reported an error`. The first left the old
    cube, and the second the new one. Should the message say so?
11. **Two gaps in noticing that the rows are changing.** An export that's still being written, but has
    paused at the end of a line, replaces a good cube with the rows so far (see question 2). And a file
    that's rewritten during a build, with its size kept and its time put back, mixes the two: 40 million
    rows of 1.00, rewritten as 2.00, gave 74539250.00. Both exit with 0. The second takes some contriving.

### What I tried, and found right
- 2,600 runs in which strace failed system calls, such as for a full, failing or read-only disk, or denied
  access. Each gave the right answer or an error, left the old cube or the new one whole, and kept a file
  that wasn't a cube. The denials were injected: I didn't run as another user.
- That groups with the same rows are stored once: on 2,200 generated files of up to 12 categories, many of
  which follow from others, each level had just one node for each set of rows. Their 8,900 drill-downs
  matched a model in Python, and 4,400 bad rows got the right line numbers. They had long headers, and
  quoted cells of several MB that look like rows. Some ran on one core, and 37 without AVX-512 (valgrind).
- 15,000 cubes of version 2 with forged checksums, and seven questions for each. None crashed or hung.
- Cubes of 20 million rows from the programs at 7be84f3 (version 1) and 55a8f14 (version 2). They gave the
  same answers to 750 questions. bench/load.py's times and memory are near those in README.md.
- Files that aren't in the cache, deleted files, sockets, a terminal, slow and non-blocking pipes, 4.7 GB of
  rows from a pipe, a cube of 660 MB to standard output, odd paths, and odd spellings of options.
  A cube can't be written to a named pipe or to `>(…)`, which is refused with exit code 3.
- Files of about 400 MB that are double-spaced, have a line break in a cell of every row, end their lines
  in CR, or have an unclosed quote. Each was read or refused within 6 s.

I didn't reach the limit of 2^32 rows, or of 2^32 cells on a level.
