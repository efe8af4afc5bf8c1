// readpack pack FRAGMENTS ARCHIVE
// readpack unpack ARCHIVE FRAGMENTS
//
// Exits with 1 if the input is refused, and with 2 for a wrong command line or a file that can't be
// read or written.
import cli
import io
import ./block { Settings }
import ./damage { Damage }
import ./fragments { Refusal }
import ./packer { Packer }
import ./unpacker

// Compresses short DNA fragments by chaining those that overlap. The fragments are lines of A, C,
// G, T and N. A file can be - for standard input or output.
data Options { command: Command }

type Command =
  | pack(fragments: cli.FileOrDash, archive: cli.FileOrDash, PackOptions)  // make an archive
  | unpack(archive: cli.FileOrDash, fragments: cli.FileOrDash)             // get the fragments back

data PackOptions {
  ordered: Bool,       // keep the original order, which takes about 3 more bytes for each fragment
  mismatches: u8 = 8,  // the most letters in which a fragment may differ from its chain
  memory: u32 = 128,   // the most bytes of memory for each fragment, on top of a fixed 48 MiB
}

Options is cli.Cli { command as "COMMAND" }
PackOptions is cli.Cli { mismatches as "--mismatches N", memory as "--memory BYTES" }

data BadLine { number: Int, refusal: Refusal }
type SameFile {}

fn check_distinct(input: Path?, output: Path?) {
  if input is some(source) and output is some(target) and io.is_same_file(source, target) {
    fail SameFile {}
  }
}

fn pack(input: Path?, output: Path?, options: PackOptions) {
  check_distinct(input, output)
  var packer = Packer(
    Settings { mismatch_limit: options.mismatches, is_ordered: options.ordered },
    options.memory,
  )
  read_fragments(input, edit packer) catch Refusal(refusal) {
    fail BadLine { number: packer.count() + 1, refusal }
  }

  io.save_or_print(output, write => packer.finish(write))
}

fn read_fragments(input: Path?, edit packer: Packer) {
  // The limit leaves room for a byte-order mark and a CR LF.
  io.reader_or_stdin(input).each_line(
    fragments.max_length + 5,
    line => packer.add(line),
  ) catch io.Error { reason: :too_large, .. } {
    fail Refusal.too_long
  }
}

fn unpack(input: Path?, output: Path?) {
  check_distinct(input, output)
  var reader = io.reader_or_stdin(input)
  io.save_or_print(output, write => unpacker.unpack(size => next_bytes(edit reader, size), write))
}

fn next_bytes(edit reader: io.Reader, size: Size) -> List<u8> {
  _ = reader.fill(size)
  bytes = reader.buffered().first_items(size).list()
  reader.skip(bytes.size)
  bytes
}

fn run(command: Command) {
  match command {
    :pack(input, output, options) => pack(input.path(), output.path(), options)
    :unpack(input, output) => unpack(input.path(), output.path())
  }
}

fn main() -> u8 {
  options = cli.read<Options>("readpack") catch e { return cli.report(e) }
  run(options.command) catch e {
    return match e {
      BadLine(line) => io.report(1, "readpack: line {line.number}: {line.refusal}")
      Damage(found) => io.report(1, "readpack: {found.message}")
      SameFile(_) => io.report(2, "readpack: the output would replace the input")
      io.Error(error) => io.report(2, "readpack: {error}")
    }
  }

  0
}
