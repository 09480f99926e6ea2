# Reviews

## 2027-01-07, at f3ebdd7
I found one bug, which few users could meet. The rest is for the owner to decide.

### Bug: a plain or `:not` filter misses a value with a character from U+10FE80 to U+10FEFF
These 128 are private-use characters. They're valid UTF-8, and a build accepts them. In bash:

    $ v=$'a\xf4\x8f\xba\x80'
    $ printf 'campaign,installs,spend\n%s,4,10.00\nb,1,1.00\n' "$v" > rows.csv
    $ tmp/main build rows.csv -o c.cube --categories campaign

| Question | The right answer | What it gave, with exit code 0 |
|-|-|-|
| `total c.cube "campaign=$v"` | 4 installs for 10.00 | 0 for 0.00, and a warning that no row has the value |
| `total c.cube "campaign:not=$v"` | 1 for 1.00 | 5 for 11.00, and the same warning |
| `total c.cube campaign=$'a\x80'` | 0 for 0.00, and a warning | 4 for 10.00, and no warning |

NOTES.md says that values are exact text, and that the rows which the filters keep count, and no others
(rule 9). Every other character that an argument can hold was matched, and `:to` kept this value.

### For the owner to decide
Each of these follows README.md or NOTES.md, and exits with 0, but could mislead you or lose data. The
figures are from example/rows.csv, which has 2,214 installs for 5724.69.

1. **A line of totals counts as a row.** With `Total,,,,2214,5724.69` at the end, as an ad network's
   export may have, `total` gives 4,428 installs for 11449.38, with no warning. So does having the same
   rows twice, as from exports that overlap. Should a build warn of empty values, or of identical rows?
2. **An export that's cut short replaces a good cube.** `head -c -5 example/rows.csv` builds, with 3.00 in
   place of Japan's 35.00. Just the header builds too, and leaves an empty cube where the good one was.
   Should a build warn when the last line has no ending, and refuse to replace a cube with no rows?
3. **A span that's spelled unlike the weeks keeps the wrong ones, with no warning.** `week:from=2026-12-21`,
   `week:to=W51` and `week:from=` each keep every week. With weeks from `2026-W8` to `2026-W11`,
   `week:from=2026-W10` keeps all four. (`week:last=2` keeps W8 and W9, but says so.) Should `:from` and
   `:to` say what they kept, as `:last` does?
4. **Two groups can be listed under names that look the same.** A space or U+200E after one line's `Europe`
   in a file of regions splits the region in two, with no warning. A region `US ` isn't refused as
   ambiguous, and the table then has two lines that read `US`. Should such names be shown in quotes?
5. **A file that's put at `--out` while the cube is being written is lost.** I wrote a text file there once
   the build's hidden file had appeared, and the cube replaced it. The largest build that I tried took 35 s.

### What I tried, and found right
- About 100,000 totals and drill-downs against a model in Python, on 2,600 generated files. They had up to
  200,000 rows or 70 categories, odd text, ties and figures at the edges of 32 and 64 bits. Each was built
  in two orders, sometimes from a pipe or as version 1, and asked with every kind of filter and with regions.
- 17,000 files of rows with stray quotes, commas, CRs or bytes, some at the joins of a large file's pieces.
  Each was refused or read as a strict reader would. Bad files of regions were refused, with their lines.
- 3,000 cubes of both versions that were damaged or cut short. Each gave an error or the right answer.
- Two builds of one cube at once with questions running, a cube copied over during a question, a build
  that's killed, and rows that are cut, added to or replaced during a build.
- Links, hard links, named pipes, a full device, a limit on file size and closed streams. A cube can't be
  read from a pipe, which is refused with exit code 2.
- 180 million rows in 4.7 GB, a cube of 5.2 GB, 3,000 categories, 2 million tied groups and 50,000 filters.
  None was slow for its size.

I didn't try a build as a user without write access, or on a disk that fails.
