# readpack
Compresses the short DNA fragments of a sequencing run, with no reference genome. It chains the
fragments that overlap on either strand, votes a consensus along each chain, and stores each fragment
as a shift, a strand and its mismatches. A fragment that joins no chain takes about two bits a letter.
FASTQ is packed whole, with its names and qualities.

## Running it
The input is FASTQ, or a plain list with one fragment on each line, in the letters A, C, G, T and N.

    stet release -o out/readpack
    python3 test/simulate.py 100000 100 30 0.01 > reads.txt    # a made-up run to try it on

    out/readpack pack reads.txt reads.orp
    out/readpack unpack reads.orp same-fragments.txt

    out/readpack pack reads.txt reads.orp --ordered
    out/readpack unpack reads.orp - | cmp - reads.txt

`-` is standard input or output. To pack a gzipped FASTQ file, and compare what comes back:

    set -o pipefail
    zcat run.fastq.gz | out/readpack pack - run.orp
    out/readpack unpack run.orp - | cmp - <(zcat run.fastq.gz)

An input that starts with `@` is FASTQ. Each record has to be exactly four lines: `@` and a name, a
fragment, `+` alone or with that name, and one quality from `!` to `~` for each letter. Anything else
is refused at its first bad line. The records come back in order and byte for byte, except that a
byte-order mark is dropped and every line ends in LF.

Pack a file only once it's complete. If its size when `pack` has finished reading isn't what it was at
the start, `pack` says that it changed while it was being read, and writes no archive. But it can't tell
that a file's writer has paused, or that a pipe's writer has died, and then it packs what has arrived,
unless that's FASTQ that stops within a record.
With `pipefail`, the pipeline fails if its writer does, so check that before you delete anything.

| Option of `pack` | Default | Meaning |
|-|-|-|
| `--ordered` | off | Keep the original order, for about 3 more bytes a fragment. FASTQ always keeps it |
| `--mismatches N` | 8 | The most letters, up to 255, in which a fragment may differ from its chain's consensus. An N counts as one |
| `--memory BYTES` | 128, or 256 for FASTQ | The most memory for each fragment or record, on top of a fixed 48 MiB. Unpacking stays within it too |

Fragments of 100 letters need a budget of 57 bytes each. For 150 letters that's 65, and the default is
enough for 384. One that has an N needs another byte for every four letters. If the fragments don't
fit, `pack` refuses them and says how much they've needed so far. A deep run uses much less than its
budget. A shallow one uses most of it, and packs worse if it's tight: at 5x, fragments of 150 letters
want about 85 bytes. With 75 the archive is a fifth larger, and on the least budget it can be over
three times as large.

A FASTQ record needs what its fragment does, plus what its name and qualities take once they're packed.
These are the least budgets for records of 150 letters, with names like
`@A00123:45:HG7KMDSXX:1:1101:2044:1000 1:N:0:ATCACGTT+GGCTATAC` whose coordinates climb. For a shallow
run to pack well, add about 30.

| Qualities | Least budget |
|-|-|
| 4 levels, mostly the best | about 80 |
| 40 levels, each like its neighbor | about 105 |
| 40 levels, at random | about 170 |
| All 94 levels at random, and names of 60 random bytes | about 260 |

It exits with 1 if the input is refused or the archive is damaged, and with 2 for a wrong command line
or a file that can't be read or written, or that changed while `pack` was reading it.

An output file is written under a hidden name beside it, `.NAME.….saving~`, and then renamed. A run that
fails removes that file. So do both commands after SIGINT (Ctrl-C), SIGTERM or SIGHUP, and then they end
by that signal. On 20 million fragments that takes well under a second, plus the time that `rm` would
take to free the space, which was 1.4 s for all 3 GB. The output is as it was, or the whole new one if
that was already in place.

A signal that was ignored at the start, as under `nohup`, stays ignored. SIGKILL or any other signal, a
second Ctrl-C, a power loss, or a crash such as running out of memory may still leave the hidden file,
until the next run that writes to that name.

## Size and speed
These are simulated runs with the default options, on four cores. It hasn't been tried on a real run.
In the *messy* one, a quarter of the genome is repeats and a tenth of the fragments have a bad end.
`unpack` spends most of its time writing, so it depends on the disk.

| Fragments | Coverage | Errors | Text | Archive | `pack` | `unpack` |
|-|-|-|-|-|-|-|
| 5 million of 150 letters, messy | 30x | 0.5% | 755 MB | 32.2 MB | 2.0 s, 198 MB | 0.4 s, 23 MB |
| The same, `--ordered` | 30x | 0.5% | 755 MB | 46.1 MB | 2.0 s, 218 MB | 0.5 s, 113 MB |
| 20 million of 150 letters | 30x | 0.5% | 3,020 MB | 58.4 MB | 6 s, 446 MB | 1 to 4 s, 24 MB |
| The same, `--ordered` | 30x | 0.5% | 3,020 MB | 119.9 MB | 7 s, 527 MB | 2.5 to 4 s, 321 MB |
| 2 million of 150 letters | 5x | 0.3% | 302 MB | 18.5 MB | 1.4 s, 217 MB | 0.2 s, 8 MB |
| 2 million of 100 letters | 0.2x | 1% | 202 MB | 49.2 MB | 1.8 s, 231 MB | 0.2 s, 19 MB |

These are simulated FASTQ runs of 150 letters, at 30x with 0.5% errors. The *three parts* are the
letters packed with `--ordered`, and the names and the qualities each under xz.

| Records | Levels | Text | Archive | Three parts | `pack` | `unpack` | `gzip -1` |
|-|-|-|-|-|-|-|-|
| 1 million | 4 | 367 MB | 17.3 MB | 21.2 MB | 1.3 s, 95 MB | 0.6 s, 44 MB | 5.1 s |
| 1 million | 40 | 367 MB | 41.4 MB | 51.4 MB | 1.4 s, 114 MB | 0.6 s, 43 MB | 7.2 s |
| 20 million | 4 | 7,349 MB | 356.6 MB | | 26 s, 813 MB | 15 s, 336 MB | |

Names and qualities use at most four cores. On one core, the million records take 3.5 s to pack and 2 s
to unpack.

It's made for fragments in random order, as a sequencer gives them. If they're sorted by their place
in the genome, `pack` takes at least three times as long, and a messy run's archive is a third larger.

The format is described at the top of src/archive.stet, src/block.stet, src/column.stet and
src/entropy.stet. For the proofs, src/column_format.stet and src/entropy_format.stet state the last
two exactly. What FASTQ adds is at the top of src/annotations.stet, src/names.stet and
src/qualities.stet. Its archives are version 3, which earlier builds refuse, and a plain list's are
still version 2.

## What's proved, checked and tested
That every fragment comes back is proved in parts, and checked as a whole on every run. A proof is
about runs that finish, so it doesn't rule out a crash unless it says so.

**Proved**
- *The mismatch limit.* No block that `pack` codes has a member with more changes to its consensus
  than the limit that you set, and no block is decoded that has one. Applying changes alters no other
  letter. That the changes give your fragment is checked on every run.
- *One place for each fragment.* Each line that's handed to the packer becomes one member or one
  loner, however the rounds go and however little memory there is. Each member that's taken into a
  block is written there once, in a chain or as a loner. These proofs follow a fragment's number, and
  not its letters. They leave out the steps between, which store the members and deal them and the
  loners out to blocks.
- *Decoding undoes encoding,* for the entropy coder, for a column of numbers, and for a whole block's
  columns if they're within the decoder's limits. So it does for packed letters, on either strand,
  for the step from one fragment's number to the next, and for a member's record in memory. Turning
  fragments into columns and back isn't proved, and nor are finding mismatches, merging and voting.
- *Order.* `unpack` sorts a group of fragments into the order of their numbers if each number is there
  once, and refuses it if not.
- *The checks below can't be skipped.* `pack` succeeds only if its check was given every block and
  passed, and `unpack` only if the count and digest of the lines that it spelled matched. Writing
  those blocks and lines out is only tested.
- *Letters.* In a row of input, A, C, G and T get their codes and every other byte is marked. Codes
  and changes are spelled as the right letters. The bit tricks that reverse, complement and compare
  56 letters are right.
- *Limits.* A fragment is counted into a block just if the block has room for it. No column is
  decoded that has too many numbers or one that's too large, and no bytes can crash that decoding.
- *Memory.* The test of the budget fails just when the fragments, as they were counted, are over it.
  The memory that chaining may count on is at most seven eighths of the budget, plus 8.5 MiB of the
  fixed allowance. An index is planned within the room that it's given, or 128 KiB more, and no budget
  can crash that planning. Counting what's in use, and so the real peak, is only tested.
- *Reading FASTQ.* The input is read in chunks of about a megabyte. A record is refused just if one of
  its four lines is wrong or missing, and for the first such line. Otherwise it's read as those four
  lines. A chunk is passed just if it's whole, good records and nothing else, and packing can't go on
  past one that isn't. Cutting the chunks, and counting the lines above a record, are only tested.
- *FASTQ's checks can't be skipped.* `pack` succeeds only if its check was given every block of names
  and qualities that it wrote, and their count and digest matched. `unpack` succeeds only if they match
  too. That names and qualities decode as they were isn't proved, but checked on every run.
- *FASTQ's memory.* The records' shares of a block of names and qualities add up to at least its size.
  The test of the budget counts the shares, and chaining can't count on that memory. Giving each record
  its share, and the real peak, are only tested.

**Checked on every run**
- `pack` decodes the header and each block before it writes them, with the code that `unpack` runs. It
  finishes only if the count and a 64-bit digest of those fragments match the input's. That's done in
  memory, so to check the copy on disk, run `readpack unpack run.orp /dev/null`.
- With `--ordered`, it also puts each block away and gathers and spells its fragments again, as
  `unpack` does to restore the order. The digest covers each fragment's place, and each place has to
  come exactly once. It takes a few blocks at a time and sorts none, since there's no room to hold
  them all. The sorting is proved, and the loops that drive `unpack` are only tested.
- For FASTQ, `pack` also decodes each block of names and qualities into the text of its records before
  writing it, as `unpack` does. A second 64-bit digest covers each record's place, name, third line,
  qualities and number of letters. Copying the letters into that text is only tested.
- `unpack` checks each block's CRC before decoding it, and the count and digests at the end. For FASTQ
  it also checks that each record gets a fragment of its own length, and that none is left over.

**Only tested**
- Every fragment comes back exactly, and in order if asked: on generated runs, with memory that comes
  and goes between rounds, and through the built program on up to 34 million fragments, on extreme
  inputs and on drawn ones with repeats, mixed lengths and budgets from the least to the largest.
- Cutting the input into lines, mismatch counts and voting agree with plain versions that work a
  letter at a time. The checks above start from those lines, so they wouldn't see one that was lost.
- FASTQ comes back byte for byte: on generated records, and through the built program on extreme and
  drawn names and qualities. Its refusals and their line numbers agree with a plain version.
- On simulated FASTQ with 4 and with 40 levels, the archive is no larger than the three parts, and the
  default budget is enough, as 128 is for 4 levels. slow/fastq.sh times both commands against `gzip -1`.
- Each of the following is tested for FASTQ as well as for a plain list, apart from old archives,
  chaining, an output that's the input, and a kill or a power loss.
- The archive is the same on one core as on several, and from a pipe as from a file.
- Archives in the first version of the format can still be read.
- Overlapping fragments do get chained, and the archive is as small as expected.
- Peak memory is within the budget, in packing and in unpacking: on extreme inputs, and on drawn
  ones of any length, coverage and options, with budgets near their least. The scripts in slow/ try
  more and larger ones. The margin for the allocator comes from measuring it on Linux, so run those
  again after an upgrade of Stet. It's thinnest, at some 7 MiB, for a run of about 5x on its least
  budget. For FASTQ the thinnest that was found is some 10 MiB.
- An archive that's cut short or has a bit flipped is refused, and a damaged block doesn't crash the
  decoder.
- An output that's the input is refused, whether it's reached by a name, a link or a redirection.
- A file that grows or shrinks while `pack` reads it is refused, whether it's named or redirected.
- After a failure, a kill or a power loss, an output file is the old one or the whole new one.
- After SIGINT, SIGTERM, SIGHUP, a disk's error or a failed check, no hidden file is left. Those signals
  end a run promptly, whether it's working or waiting.
