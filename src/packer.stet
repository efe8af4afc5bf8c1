// Turns pieces of the input into an archive.
import parallel
import ./archive { Header }
import ./batch { Shelves }
import ./block { Columns, Settings, Writer }
import ./input { Piece, Refusal, Summary }
import ./layout { Layout }
import ./linker { Linker }
import ./memory { Budget, Load }
import ./pages
import ./round
import ./tally { Tally }
import ./vote

pub type Packer {
  settings: Settings,
  budget: Budget,
  linker: Linker,
  load: Load = Load {},
  tally: Tally = Tally {},
  pieces_in_round: Size = 0,
}

pub fn Packer.new(settings: Settings, budget: Budget) -> Packer {
  Packer { settings, budget, linker: Linker(settings) }
}

// The number of lines that have been accepted.
pub fn Packer.count(self) -> Size { @load.count }

// The most pieces that may be examined before they're added.
pub fn Packer.pieces_wanted(self) -> Size {
  @linker.round_letters / input.piece_size - @pieces_in_round
}

pub type Examined { summary: Summary, job: round.Job }

// Does most of the work on a piece. Any core can call this.
pub fn Packer.examine(self, take piece: Piece) -> Examined {
  Examined { job: @linker.prepare(piece.batch), summary: take piece.summary }
}

// Pieces have to be added in order. A packer that has refused a line can't be used again.
pub fn Packer.add(edit self, take pieces: List<Examined>) {
  require pieces.size <= @pieces_wanted()

  @pieces_in_round += pieces.size
  for piece in take pieces {
    first_number = @count()
    @accept(piece.summary)
    @linker.add(take piece.job, first_number)
  }

  if @pieces_wanted() == 0 {
    @linker.end_round(@load.usable(@budget))
    @pieces_in_round = 0
  }
}

fn Packer.accept(edit self, piece: Summary) {
  numbered = piece.numbered.renumbered(@count(), piece.unnumbered)
  @tally.add_all(if @settings.is_ordered { numbered } else { piece.unnumbered })

  // The input may be a stream that ends at any line, so the budget has to hold after each one.
  whole = Load { count: @load.count + piece.words.size, words: @load.words + piece.total_words }
  if whole.words <= memory.max_words and whole.bytes() <= @load.allowed(@budget) {
    @load = whole
  } else {
    for words in piece.words {
      next = Load { count: @load.count + 1, words: @load.words + words }
      if next.words > memory.max_words { fail Refusal.too_many }
      if not next.fits(@budget) { fail Refusal.over_budget(next.bytes().ceil_div(next.count)) }
      @load = next
    }
  }

  if piece.refusal is some(refusal) { fail refusal }
}

// A region of the layout, or a run of the loners' shelves.
type Job = region(Size) | loners(Size, Size)

// Some blocks as they're written, and the tally of what they decode to.
data Output { bytes: List<u8> = [], decoded: Tally = Tally {} }

// Passes the archive to `write`, a piece at a time. People delete what they've packed, so each
// block is decoded again here, and this doesn't return unless the fragments are those that were
// added.
pub fn Packer.finish<E>(edit self, write: fn([u8]) fails E) {
  header = Header { settings: @settings, tally: @tally }
  write(header.encode())

  linked = replace(edit @linker, Linker(@settings)).finish(@load.usable(@budget))
  placed = Layout(take linked.chains, take linked.members, header.settings.is_ordered)
  jobs = List.filled_by(placed.region_starts.size, i => Job.region(i)) + loner_jobs(linked.loners)

  var decoded = Tally {}
  for wave in jobs.chunks(memory.blocks_at_once(header.tally.count)) {
    for output in parallel.map(wave, job => run(job, placed, linked.loners, header)) {
      write(output.bytes)
      decoded.add_all(output.decoded)
    }
  }

  if decoded != header.tally {
    panic("the archive doesn't hold the fragments that were read")
  }
}

// Each job is about a block's worth.
fn loner_jobs(shelves: Shelves) -> List<Job> {
  var jobs = List<Job>(), first: Size = 0, letter_count = 0
  for i in 0..shelves.count() {
    letter_count += Int(shelves.label(i).letter_count) + shelves.label(i).count
    if letter_count >= block.max_letters / 2 or i + 1 == shelves.count() {
      jobs.push(:loners(first, i + 1))
      (first, letter_count) = (i + 1, 0)
    }
  }

  jobs
}

fn run(job: Job, placed: Layout, shelves: Shelves, header: Header) -> Output {
  var output = Output {}
  match job {
    :region(region) => vote.each_block(
      placed,
      region,
      header.settings,
      header.tally.count,
      made => output.add(made, header),
    )
    :loners(first, end) => output.add_loners(shelves, first, end, header)
  }

  output
}

simd fn Output.add_loners(edit self, shelves: Shelves, first: Size, end: Size, header: Header) {
  empty = Writer(header.settings, header.tally.count)
  var writer = copy empty, load = block.Load {}, unknowns = List<Size>()
  for i in first..end {
    source = batch.shelf_at(shelves, i).batch()
    for fragment in source.fragments {
      source.list_unknowns(fragment, edit unknowns)
      while not load.add(fragment.length, u16(unknowns.size)) {
        @add(replace(edit writer, empty).finish(), header)
        load = block.Load {}
      }

      writer.add_loner(source.letters, fragment.start, fragment.length, fragment.number, unknowns)
    }
  }

  @add(writer.finish(), header)
}

fn Output.add(edit self, made: Columns, header: Header) {
  bytes = made.encode()
  @bytes.append(archive.block_prefix(bytes))
  @bytes.extend(bytes)
  @decoded.add_all(pages.tally_block(bytes, header) catch _ {
    panic("a block that was just coded can't be decoded")
  })
}
