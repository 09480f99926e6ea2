# Notes

## Open questions
- May a file of regions have a value twice? For now it may if both lines give the same region. Two
  different regions make the later line bad, since the value would count twice or a line be dropped.
- Should a region named `NA` be allowed when the filters leave out the value `NA`? For now it's refused,
  since the ticket goes by the values in the cube, though a cube of just the kept rows would allow it.

## Rules that always hold
1. Every subtotal equals the sum of its rows, to the cent.
2. Groups that cover the same rows are stored once.
3. A drill-down lists the costliest groups first, comparing costs per install as exact fractions.
4. A group below my minimum of installs is never ranked. The minimum and the ranking apply to a group's
   whole total, and never to its parts.
5. Reordering the categories or my filters never changes an answer.
6. A bad row or a damaged cube gives me an error, and never a wrong number.
7. A build that fails or is refused leaves my rows, my earlier cube and my disks as they were. The one
   exception is a disk that fails just after the new cube has taken the old one's place: I get exit
   code 3, and have one of the two, whole.
8. No part of what I typed is silently dropped: it's used, or the command is refused.
9. Every row that my filters keep counts exactly once, and no other row counts. The answer is what a
   cube of just the kept rows would give with no filters.
10. With no filters, a region has the figures that `total` gives for its values together.

## Other rules
- One bad row refuses the whole build, and the error gives its line.
- The last row needn't end its line.
- Spending may be negative, since ad networks give credits. Installs may not.
- All spending is in one currency, with two decimal places.
- An amount with a fraction of a cent, an exponent, a currency sign or a thousands separator is bad.
  `+5`, `5.`, `.5` and `5.000` are all accepted.
- Installs, charges and credits must each add up to something that fits in 64 bits, counted in cents.
- A column that's used must be the only one of its name.
- Rows with the same values are added together, even if they're identical.
- Values are exact text: case and spaces matter, and an empty value, `*` or `ALL` is like any other.
  A week is just a label, and values are ordered by their bytes.
- A total of no rows is zero. In a drill-down, a group with no kept row doesn't exist, and isn't counted.
- Each plain or `:not` value that's in no row gets one warning, however often it's named, and in the
  order that I typed them. A `:from` or `:to` needn't be in any row, or even be UTF-8.
- If a category's filters keep no value, a warning names the category. Where none of its plain values is
  in any row, their own warnings do that, and there's no other.
- If `:last` keeps any values, a line on standard error says how many, and names the first and the last.
  Its N is written as for `--top`, so `+4` and `04` are accepted.
- A filter is plain if the text before its first `=` is a category's name. Otherwise its word is what
  follows the last `:` in that text, so `ad:set:not=x` is about the category `ad:set`.
- A second `:from`, `:to` or `:last` for a category is refused with exit code 2, even with the same
  value. So are a `:from` that's later than its `:to`, a bad N and an unknown word.
- An option that's given twice is refused with exit code 2, even with the same value or another
  spelling. The error gives its long name. Filters aren't options.
- `--help` prints the help in place of running the command, and what follows it isn't read.
- A category may have several filters and be in `--by` too, but it can't be in `--by` twice.
- A category's name can't be empty, `installs` or `spend`, or have a comma or an `=`.
- A group with no installs isn't ranked, since it has no cost per install: the minimum is at least 1.
  A drill-down says how many groups were below the minimum and what they spent.
- Equal costs are ranked by more installs, and then by the bytes of the listed values or regions, in the
  order of `--by`.
- A file of regions is read as rows are: it's UTF-8, a byte-order mark and blank lines are skipped, and
  `-` is standard input. It has just two columns, and a file with no header is refused.
- A region's name may be empty. Regions don't nest: with `US,NA` and `NA,Africa`, the value `US` is
  listed as `NA`, and the value `NA` as `Africa`.
- A file of regions is checked against the whole cube, whatever the filters. A region's name is checked
  even if none of its values is in any row, and the category even if the file has just its header.
- The warning about a file of regions counts each value once, names the one that's first in the file,
  and comes after the lines about filters.
- A cost per install is shown to four places, with halves rounded away from zero, or as `-` if there
  are no installs. Ranking never uses the rounded figure.
- A control character in a value is shown as U+FFFD, and an invisible mark of direction, such as
  U+200E, isn't shown.
- If a file of rows or regions over 64 KB is written to while it's read, even at its end, the command
  fails with exit code 2. That goes by its size and time. A smaller one is read again.
- A build replaces only a cube or an empty file. It looks before and after it reads the rows, but
  doesn't notice a file that's put there later, while the cube is being written.
- A block device at `--out`, or a link to one, is refused with exit code 2, whatever it holds. So is
  `/dev/stdout` if it leads to one. A character device, such as `/dev/null`, is written to.
- A build that has saved its cube but can't print its summary warns of that, and exits with 0.
- If `--out` is standard output, as `/dev/stdout` is, a build prints the cube and no summary.
- Damage to a part of the cube that a question doesn't read isn't reported, and doesn't affect its
  answer.
- A cube in version 1 of the file still opens, though its drill-downs are slower. A build always
  writes version 2, which a program from before that version refuses.
