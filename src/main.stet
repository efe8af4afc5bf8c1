// readpack pack FRAGMENTS ARCHIVE
// readpack unpack ARCHIVE FRAGMENTS
//
// Exits with 1 if the input is refused, and with 2 for a wrong command line or a file that can't be
// read or written.
import cli
import cores
import file_changes
import io
import parallel
import ./block { Settings }
import ./chunk { Chunk }
import ./damage { Damage }
import ./fastq
import ./input { Refusal, piece_size }
import ./interrupt { Watch }
import ./joiner { Joiner }
import ./memory
import ./packer { Fault, Packer, Plan }
import ./pages { Lines }

// Compresses short DNA fragments by chaining those that overlap. The input is FASTQ, or lines of A,
// C, G, T and N. A file can be - for standard input or output.
data Options { command: Command }

type Command =
  | pack(fragments: cli.FileOrDash, archive: cli.FileOrDash, PackOptions)  // make an archive
  | unpack(archive: cli.FileOrDash, fragments: cli.FileOrDash)             // get the fragments back

data PackOptions {
  ordered: Bool,  // keep the original order, for about 3 more bytes a fragment (FASTQ always does)
  mismatches: u8 = 8,  // the most letters in which a fragment may differ from its chain
  // the most bytes of memory for each fragment, on top of a fixed 48 MiB (default: 128, or 256 for
  // FASTQ)
  memory: u32?,
}

const plain_budget = 128
const fastq_budget = 256

Options is cli.Cli { command as "COMMAND" }
PackOptions is cli.Cli { mismatches as "--mismatches N", memory as "--memory BYTES" }

data BadLine { number: Int, refusal: Refusal }
type SameFile {}
type InputChanged {}

fn check_distinct(source: Path?, output: Path?) {
  first = file_behind(source, "/dev/stdin") else return
  second = file_behind(output, "/dev/stdout") else return
  if first.is_same_file(second) { fail SameFile {} }
}

// What an operand leads to. A stream counts only if it's redirected to a regular file, since both
// streams can be one terminal or socket.
fn file_behind(operand: Path?, stream: Path) -> io.Stat? {
  if operand is some(path) { return io.stat(path) }
  found = try io.stat(stream)
  if found.kind is :file { found } else { none }
}

// A file is saved under a hidden name, so a signal has to make `save` fail, which removes that. At
// any other time, and for a stream, whose writes may block, a signal is left to end the program.
fn undo_at_signal<E>(output: Path?, save: fn(Watch) fails E) {
  if is_stream(output) { save(interrupt.unwatched()) } else { interrupt.watching(save) }
}

// If that can't be told, saving will say why.
fn is_stream(output: Path?) -> Bool {
  path = output else return true
  found = io.stat(path) catch _ { return false }
  (found?.kind else :file) is not :file
}

// For each core. More would make a signal wait, and with fewer the cores would wait for each other.
const jobs_between_signals = 8

fn pack(source: Path?, output: Path?, options: PackOptions) {
  // It succeeds only if all the input was read, and the archive was found to give it back.
  claim before Packer.finish(_) { read_fragments returned _ }
  claim before Plan.write(plan) {
    last Packer.finish returned made and made.header == plan.header
  }

  claim if succeeds { Plan.write returned _ }
  claim before Plan.write(plan) {
    plan.header.settings == Settings {
      mismatch_limit: options.mismatches,
      is_ordered: options.ordered or plan.header.annotations is not none,
    }
  }

  check_distinct(source, output)
  var packer = read_fragments(source, options)
  var plan = packer.finish()
  undo_at_signal(output, watch => io.save_or_print(output, write => {
    plan.write(jobs_between_signals * cores.count(), bytes => {
      watch.check()
      write(bytes)
    })
  }))
}

spec fn PackOptions.are_kept_by(self, packer: Packer) -> Bool {
  packer.settings.mismatch_limit == @mismatches
    and packer.settings.is_ordered == (@ordered or packer.is_for_fastq())
}

fn read_fragments(source: Path?, options: PackOptions) -> Packer {
  claim if succeeds { options.are_kept_by(result) }

  opened = if source is some(path) { io.open(path) } else { io.open_stdin() }
  size = size_if_regular(opened)
  packer = read_input(opened, size, options) catch e {
    // A read that's cut short is `busy`, even if the file has grown back since. And a change can
    // make a good line look bad, by cutting its CR LF in two.
    has_shrunk = size is not none and e is io.Error(io.Error { reason: :busy, .. })
    if has_shrunk or size_if_regular(opened) != size { fail InputChanged {} }
    fail e
  }

  if size_if_regular(opened) != size { fail InputChanged {} }
  packer
}

// Standard input may be a regular file even if it wasn't opened as one, as when it's partly read.
fn size_if_regular(opened: io.File?) -> Int? {
  found = if opened is some(file) { file.stat() } else { try io.stat("/dev/stdin") }
  if found.kind is :file { found.size } else { none }
}

fn read_input(opened: io.File?, size: Int?, options: PackOptions) -> Packer {
  claim if succeeds { options.are_kept_by(result) }

  var reader = if opened is some(file) { file.reader() } else { io.stdin() }
  _ = reader.fill(fastq.telling_size)
  if fastq.start_of(reader.buffered()) is some(start) {
    reader.skip(start)
    var packer = Packer.for_fastq(options.mismatches, options.memory else fastq_budget)
    read_records(reader, edit packer) catch Refusal(refusal) {
      fail BadLine { number: 4 * packer.count() + refusal.line_in_record(), refusal }
    }

    return packer
  }

  var packer = Packer(
    Settings { mismatch_limit: options.mismatches, is_ordered: options.ordered },
    options.memory else plain_budget,
  )
  read_lines(opened, size, reader, edit packer) catch Refusal(refusal) {
    fail BadLine { number: packer.count() + 1, refusal }
  }

  packer
}

// Each takes some megabytes as it's taken apart.
const chunks_at_once = 4

fn read_records(take reader: io.Reader, edit packer: Packer) {
  claim if succeeds { Packer.add_chunk.calls.size == fastq.first_chunk.calls.size }

  cores.at_most(memory.cores_for(0))
  loop {
    var texts = List<List<u8>>()
    while texts.size < chunks_at_once and reader.fill(fastq.max_chunk_size) > 0 {
      text = fastq.first_chunk(reader.buffered()).list()
      reader.skip(text.size)
      texts.push(text)
    }

    if texts.is_empty() { return }
    chunks = parallel.map(texts.take(), text => Chunk(text))
    for made in take chunks { packer.add_chunk(made) }
  }
}

fn read_lines(opened: io.File?, size: Int?, take reader: io.Reader, edit packer: Packer) {
  if opened is some(file) and size is some(known) and known > piece_size {
    read_in_parallel(file, known, edit packer)
  } else {
    read_stream(reader, edit packer)
  }
}

// All cores read at once. As with a stream's reader, a file that has grown is read up to the size
// that it had, and one that has shrunk is an error.
fn read_in_parallel(file: io.File, size: Size, edit packer: Packer) {
  cores.at_most(memory.cores_for(size))
  var done: Size = 0
  while done < size {
    starts = piece_starts(done, size, packer.pieces_wanted())
    packer.add(cores.map(starts, start => {
      packer.examine(input.read_piece(start, piece_size, (at, edit buffer) => {
        wanted = min(buffer.size, size - at)
        if file.read_at(at, edit buffer[..wanted]) < wanted { fail file.error(:busy) }
        wanted
      }))
    }))

    done += starts.size * piece_size
  }
}

const max_buffered_pieces = 16

fn read_stream(take reader: io.Reader, edit packer: Packer) {
  cores.at_most(memory.cores_for(0))
  var done: Size = 0
  loop {
    // A piece also looks at the byte before it.
    first = max(done - 1, 0)
    wanted = min(packer.pieces_wanted(), max_buffered_pieces)
    end = first + reader.fill(done - first + wanted * piece_size + input.max_overrun)

    text = reader.buffered()
    packer.add(parallel.map(piece_starts(done, end, wanted), start => {
      packer.examine(input.read_piece(start, piece_size, (at, edit buffer) => {
        input.copy_into(edit buffer, text[at - first..])
      }))
    }))

    done += wanted * piece_size
    if end <= done { return }
    reader.skip(done - 1 - first)
  }
}

fn piece_starts(start: Size, end: Size, most: Size) -> List<Size> {
  List.filled_by(min((end - start).ceil_div(piece_size), most), i => start + i * piece_size)
}

fn unpack(source: Path?, output: Path?) {
  // It succeeds only if the archive was whole, and what it holds is what was packed.
  claim if succeeds { Joiner.read returned false }

  check_distinct(source, output)
  var reader = io.reader_or_stdin(source)

  // More cores would take memory, and still wait for the one that writes.
  cores.at_most(4)
  undo_at_signal(output, watch => write_fragments(edit reader, output, watch))
}

fn write_fragments(edit reader: io.Reader, output: Path?, watch: Watch) {
  claim if succeeds { Joiner.read returned false }

  if output is some(path) and is_plain_file(path) {
    file_changes.save_by_writer(
      path,
      (edit writer) => unpack_to_file(edit reader, edit writer, watch),
    )
    return
  }

  io.save_or_print(output, write => {
    var joiner = Joiner(size => next_bytes(edit reader, size, watch)), texts = List<Lines>()
    while joiner.read(size => next_bytes(edit reader, size, watch)) {
      watch.check()
      joiner.spell(edit texts)
      for lines in texts { write(lines.text()) }
    }
  })
}

// Whether this is a regular file or a free name. If that can't be told, saving will say why.
fn is_plain_file(path: Path) -> Bool {
  found = io.stat_no_follow(path) catch _ { return false }
  (found?.kind else :file) is :file
}

// Unlike a stream, a file can be written while other cores spell the next lines.
fn unpack_to_file(edit reader: io.Reader, edit writer: file_changes.Writer, watch: Watch) {
  claim if succeeds { Joiner.read returned false }

  var joiner = Joiner(size => next_bytes(edit reader, size, watch))
  var texts = List<Lines>(), next_texts = List<Lines>()
  while joiner.read(size => next_bytes(edit reader, size, watch)) {
    watch.check()
    _ = parallel.both_complete(
      () => {
        for lines in texts { writer.add(lines.text()) }
      },
      () => joiner.spell(edit next_texts),
    )

    swap(edit texts, edit next_texts)
  }

  for lines in texts { writer.add(lines.text()) }
}

fn next_bytes(edit reader: io.Reader, size: Size, watch: Watch) -> List<u8> {
  watch.wait_for(() => { _ = reader.fill(size) })
  bytes = reader.buffered().first_items(size).list()
  reader.skip(bytes.size)
  bytes
}

fn run(command: Command) {
  match command {
    :pack(source, output, options) => pack(source.path(), output.path(), options)
    :unpack(source, output) => unpack(source.path(), output.path())
  }
}

fn main() -> u8 {
  options = cli.read<Options>("readpack") catch e { return cli.report(e) }
  run(options.command) catch e {
    return match e {
      BadLine(line) => io.report(1, "readpack: line {line.number}: {line.refusal}")
      Damage(found) => io.report(1, "readpack: {found.message}")
      SameFile(_) => io.report(2, "readpack: the output would replace the input")
      InputChanged(_) => io.report(2, "readpack: the input changed while it was being read")
      Fault(fault) => panic("{fault.message}")
      io.Error(error) => io.report(2, "readpack: {error}")
    }
  }

  0
}
