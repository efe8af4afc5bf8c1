# Notes

## Open questions
None.

## Rules that must always hold
1. I get every fragment back exactly as often as it went in, on its original strand, with its errors
   and Ns intact.
2. When I ask for the order to be kept, the whole list comes back identical.
3. No fragment is in a chain with more mismatches than the limit that I set.
4. Packing and unpacking never take more than the bytes per fragment that I set, plus 48 MiB.
5. A damaged or incomplete archive is reported, and never passed off as my data.
6. A run that fails leaves my files as they were.
7. However tight the budget, I get every fragment back exactly, and in order if I asked for that.
8. `pack` never succeeds on a file whose size changed while it was being read.
9. A run that fails, or that I stop with one Ctrl-C, leaves no half-written file behind, hidden or not.
   A crash counts as a kill, and may leave the hidden file.
10. Every FASTQ record comes back in its place, with its own name, letters, third line and qualities.
11. A FASTQ that's malformed, or cut off within a record, is refused, and never packed in part.
12. Names and qualities never take a run over my memory budget.

## Other rules
- An input whose first byte, after any byte-order mark, is `@` is FASTQ. Any other has one fragment on
  each line, in the letters A, C, G, T and N, so FASTA is refused.
- A FASTQ record is exactly four lines: `@` and a name of up to 65,535 bytes, none of them CR or LF; a
  fragment; `+`, alone or with that name; and one quality from `!` to `~` for each letter. An empty
  fourth line needs its ending.
- A refusal names the first bad line, counting all of the input's lines. If a record's last lines are
  missing, it names the first of them and says "incomplete".
- FASTQ always keeps its order, with or without `--ordered`. A record counts as one fragment, and the
  default budget is 256, where a plain list's is 128.
- Names and qualities count against the budget as they're packed, which is about a megabyte of input at
  a time, in equal shares for those records. A record that doesn't fit is named by its first line.
- On a run of 150 letters, with climbing names and qualities like their neighbors, a FASTQ's archive is
  no larger than its letters packed with `--ordered` plus its names and its qualities under xz. Each
  command is quicker than `gzip -1`.
- A fragment has at most 65,535 letters.
- The user sets the bytes per fragment with `--memory`, and a fixed allowance comes on top. Input
  that can't fit is refused.
- The mismatch limit is measured against the consensus that's finally stored, which is voted once a
  chain is complete. An N always counts as a mismatch.
- An empty line is a fragment with no letters. Lower-case letters and other IUPAC codes are refused.
- A file that changed is reported as that, even if it has a bad line too. Only the size of the file
  that was opened counts, so it may be touched, renamed or replaced meanwhile.
- Line endings aren't data. CR LF, a missing last newline and a byte-order mark are accepted, and
  every line comes back ending in LF. A mark alone is an empty input, and with a line ending it's one
  empty fragment.
- The memory budget is an average, and has to hold after every line. So input that starts with many
  long fragments can be refused even though short ones follow.
- Where memory is short, fragments are stored whole, so the archive grows and nothing more is refused.
- `pack` uses at most 8 cores, and one more for each GiB of an input file, since each takes memory.
- A fragment of under 21 letters never joins a chain, and nor does one with more Ns than the limit.
- A fragment within the limit may still be stored whole. However high the limit, one is placed only
  where at most 6 of its letters differ, and 4 more for every 32 that it has: 26 of 150.
- Without `--ordered`, the order in which fragments come back can change with the program's version.
- An archive holds at most 32 GiB of packed fragments, which is about 700 million of 150 letters.
- For FASTQ, that limit counts only the letters.
- The same input and options always give the same archive.
- When `unpack` writes to a stream, it may print some fragments before it finds damage and exits with 1.
- What has gone to a stream isn't taken back after a failure or a signal, even if `-` is redirected
  to a file.
- An output that's the same file as the input is refused, even if either is a redirected `-`. Any
  other file there is replaced.
