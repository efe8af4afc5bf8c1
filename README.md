# readpack
Compresses the short DNA fragments of a sequencing run, with no reference genome. It chains the
fragments that overlap on either strand, votes a consensus along each chain, and stores each fragment
as a shift, a strand and its mismatches. A fragment that joins no chain takes about two bits a letter.

## Running it
The input has one fragment on each line, in the letters A, C, G, T and N.

    stet release -o out/readpack
    python3 test/simulate.py 100000 100 30 0.01 > reads.txt    # a made-up run to try it on

    out/readpack pack reads.txt reads.orp
    out/readpack unpack reads.orp same-fragments.txt

    out/readpack pack reads.txt reads.orp --ordered
    out/readpack unpack reads.orp - | cmp - reads.txt

`-` is standard input or output. To pack the letters of a FASTQ file, without its names or qualities:

    awk 'NR % 4 == 2' run.fastq | out/readpack pack - run.orp

| Option of `pack` | Default | Meaning |
|-|-|-|
| `--ordered` | off | Keep the original order, for about 3 more bytes a fragment |
| `--mismatches N` | 8 | The most letters, up to 255, in which a fragment may differ from its chain's consensus. An N counts as one |
| `--memory BYTES` | 128 | The most memory for each fragment, on top of a fixed 48 MiB. Unpacking stays within it too |

Fragments of 100 letters need 57 bytes each, and pack best with 73. For 150 letters that's 65 and 81,
and the default is enough for 384. One that has an N needs another byte for every four letters. If the
fragments don't fit, `pack` refuses them and says how much they've needed so far.

It exits with 1 if the input is refused or the archive is damaged, and with 2 for a wrong command line
or a file that can't be read or written.

## Size and speed
These are simulated runs on a random genome, with the default options. Real genomes have repeats, and
it hasn't been tried on a real run. Packing uses two cores.

| Fragments | Coverage | Errors | Text | Archive | `pack` | Its memory | `unpack` |
|-|-|-|-|-|-|-|-|
| 5 million of 100 letters | 30x | 1% | 505 MB | 13.4 MB | 3.5 s | 384 MB | 0.5 s |
| The same, `--ordered` | 30x | 1% | 505 MB | 27.5 MB | 3.9 s | 387 MB | 0.9 s |
| 30 million of 100 letters | 30x | 1% | 3,030 MB | 80.2 MB | 25 s | 2,236 MB | 3.0 s |
| 2 million of 150 letters | 5x | 0.3% | 302 MB | 18.2 MB | 3.1 s | 179 MB | 0.2 s |
| 2 million of 100 letters | 0.2x | 1% | 202 MB | 47.1 MB | 4.7 s | 166 MB | 0.2 s |

For the first, gzip gives 154 MB and xz 125 MB. Repeats slow packing down, most of all with a low
mismatch limit: a million fragments of a made-up genome with many repeats took 3.6 s, and 36 s
with `--mismatches 0`.

The format is described at the top of src/archive.stet, src/block.stet, src/column.stet and
src/entropy.stet.

## What's proved, checked and tested
**Proved**
- Every member of a finished chain is within the mismatch limit of its final consensus, by the
  program's own count of mismatches. That holds because each member is counted again on every run.
  That the count is right is only tested.
- The bit tricks that reverse and complement 32 letters, and that mark where two words differ, are
  right for every word.
- The plan for the fragments and their index never exceeds the memory budget, and refuses only what
  wouldn't fit with the smallest index. That the program uses no more than it planned is only tested.

**Checked on every run**
- `pack` decodes each block that it writes, and finishes only if the count and a 64-bit digest of
  those fragments match the input's. With `--ordered`, the digest covers each one's place.
- The decoder refuses a chain's member that has more mismatches than the archive's limit.
- `unpack` checks each block's CRC before decoding it, and the count and digest at the end.

**Only tested**
- Every fragment comes back exactly, and in order if asked: on generated runs, and through the built
  program on three million fragments and on extreme inputs.
- Mismatch counts, joining and voting agree with plain versions that work a letter at a time.
- Overlapping fragments do get chained, and the archive is as small as expected.
- Peak memory is within the budget, in packing and in unpacking.
- An archive that's cut short or has a bit flipped is refused, and a damaged block doesn't crash the
  decoder.
- After a failure, a kill or a power loss, an output file is the old one or the whole new one.
