// readpack pack FRAGMENTS ARCHIVE
// readpack unpack ARCHIVE FRAGMENTS
//
// Exits with 1 if the input is refused, and with 2 for a wrong command line or a file that can't be
// read or written.
import cli
import file_changes
import io
import parallel
import ./block { Settings }
import ./damage { Damage }
import ./fragments { Refusal }
import ./packer { Packer }
import ./pages { Lines }
import ./unpacker { Unpacker }

// Compresses short DNA fragments by chaining those that overlap. The fragments are lines of A, C,
// G, T and N. A file can be - for standard input or output.
data Options { command: Command }

type Command =
  | pack(fragments: cli.FileOrDash, archive: cli.FileOrDash, PackOptions)  // make an archive
  | unpack(archive: cli.FileOrDash, fragments: cli.FileOrDash)             // get the fragments back

data PackOptions {
  ordered: Bool,       // keep the original order, which takes about 3 more bytes for each fragment
  mismatches: u8 = 8,  // the most letters in which a fragment may differ from its chain
  memory: u32 = 128,   // the most bytes of memory for each fragment, on top of a fixed 48 MiB
}

Options is cli.Cli { command as "COMMAND" }
PackOptions is cli.Cli { mismatches as "--mismatches N", memory as "--memory BYTES" }

data BadLine { number: Int, refusal: Refusal }
type SameFile {}

fn check_distinct(input: Path?, output: Path?) {
  if input is some(source) and output is some(target) and io.is_same_file(source, target) {
    fail SameFile {}
  }
}

fn pack(input: Path?, output: Path?, options: PackOptions) {
  check_distinct(input, output)
  var packer = Packer(
    Settings { mismatch_limit: options.mismatches, is_ordered: options.ordered },
    options.memory,
  )
  read_fragments(input, edit packer) catch Refusal(refusal) {
    fail BadLine { number: packer.count() + 1, refusal }
  }

  io.save_or_print(output, write => packer.finish(write))
}

fn read_fragments(input: Path?, edit packer: Packer) {
  // The limit leaves room for a byte-order mark and a CR LF.
  io.reader_or_stdin(input).each_line(
    fragments.max_length + 5,
    line => packer.add(line),
  ) catch io.Error { reason: :too_large, .. } {
    fail Refusal.too_long
  }
}

fn unpack(input: Path?, output: Path?) {
  check_distinct(input, output)
  var reader = io.reader_or_stdin(input)
  if output is some(path) and is_plain_file(path) {
    file_changes.save_by_writer(path, (edit writer) => unpack_to_file(edit reader, edit writer))
    return
  }

  io.save_or_print(output, write => {
    var unpacker = Unpacker(size => next_bytes(edit reader, size)), texts = List<Lines>()
    while unpacker.read(size => next_bytes(edit reader, size)) {
      unpacker.spell(edit texts)
      for lines in texts { write(lines.text()) }
    }
  })
}

// Whether this is a regular file or a free name. If that can't be told, saving will say why.
fn is_plain_file(path: Path) -> Bool {
  found = io.stat_no_follow(path) catch _ { return false }
  (found?.kind else :file) is :file
}

// Unlike a stream, a file can be written while other cores spell the next lines.
fn unpack_to_file(edit reader: io.Reader, edit writer: file_changes.Writer) {
  var unpacker = Unpacker(size => next_bytes(edit reader, size))
  var texts = List<Lines>(), next_texts = List<Lines>()
  while unpacker.read(size => next_bytes(edit reader, size)) {
    _ = parallel.both_complete(
      () => {
        for lines in texts { writer.add(lines.text()) }
      },
      () => unpacker.spell(edit next_texts),
    )

    swap(edit texts, edit next_texts)
  }

  for lines in texts { writer.add(lines.text()) }
}

fn next_bytes(edit reader: io.Reader, size: Size) -> List<u8> {
  _ = reader.fill(size)
  bytes = reader.buffered().first_items(size).list()
  reader.skip(bytes.size)
  bytes
}

fn run(command: Command) {
  match command {
    :pack(input, output, options) => pack(input.path(), output.path(), options)
    :unpack(input, output) => unpack(input.path(), output.path())
  }
}

fn main() -> u8 {
  options = cli.read<Options>("readpack") catch e { return cli.report(e) }
  run(options.command) catch e {
    return match e {
      BadLine(line) => io.report(1, "readpack: line {line.number}: {line.refusal}")
      Damage(found) => io.report(1, "readpack: {found.message}")
      SameFile(_) => io.report(2, "readpack: the output would replace the input")
      io.Error(error) => io.report(2, "readpack: {error}")
    }
  }

  0
}
