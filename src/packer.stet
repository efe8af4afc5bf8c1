// Turns pieces of the input into an archive.
import parallel
import ./annotations { Totals }
import ./archive { Header }
import ./audit { Audit }
import ./batch { Fragment, Shelves }
import ./block { Columns, Settings, Writer }
import ./chunk { Chunk }
import ./input { Piece, Refusal, Summary }
import ./layout { Layout }
import ./linker { Linked, Linker }
import ./memory { Budget, Load }
import ./round
import ./spool { Queue }
import ./tally { Tally }
import ./vote

pub type Packer {
  pub readonly settings: Settings,
  budget: Budget,
  linker: Linker,
  load: Load = Load {},
  tally: Tally = Tally {},
  pieces_in_round: Size = 0,
  linked_count: Size = 0,
  // Only FASTQ has these. Each frame is a block with its prefix, and its label is its count.
  pub readonly annotations: Totals? = none,
  annotation_frames: Queue<Size> = Queue.new<Size>(),
}
  // Each line that has been added is in exactly one place.
  claim every number: u32 { @linker.copies(number) == Int(number < @linked_count) }
  claim every method {
    @settings == old @settings and @is_for_fastq() == (old self).is_for_fastq()
  }

pub spec fn Packer.is_for_fastq(self) -> Bool { @annotations is not none }

pub fn Packer.new(settings: Settings, budget: Budget) -> Packer {
  Packer { settings, budget, linker: Linker(settings) }
}

// Its records have to come through `add_chunk`.
pub fn Packer.for_fastq(mismatch_limit: u8, budget: Budget) -> Packer {
  Packer { ..Packer(Settings { mismatch_limit, is_ordered: true }, budget), annotations: Totals {} }
}

// The number of fragments that have been accepted.
pub fn Packer.count(self) -> Size { @load.count }

// The most pieces that may be examined before they're added.
pub fn Packer.pieces_wanted(self) -> Size {
  @linker.round_letters / input.piece_size - @pieces_in_round
}

pub type Examined { summary: Summary, job: round.Job }
  claim @summary.counts_each_line()
  claim every number: Int {
    @job.copies(number) == Int(0 <= number < @summary.words.size)
  }

proof fn numbers_are_apart(fragments: [Fragment]) {
  require every i, fragment in fragments { fragment.number == i }
  claim every number: Int {
    batch.copies_in(fragments, number) == Int(0 <= number < fragments.size)
  }
}

// Does most of the work on a piece. Any core can call this.
pub fn Packer.examine(self, take piece: Piece) -> Examined {
  proof numbers_are_apart(piece.batch.fragments)
  Examined { job: @linker.prepare(piece.batch), summary: piece.summary }
}

// Pieces have to be added in order. A packer that has refused a line can't be used again.
pub fn Packer.add(edit self, take pieces: List<Examined>) {
  require pieces.size <= @pieces_wanted()

  // Every line of every piece is linked and tallied.
  spec line_count = (old pieces).sum(piece => piece.summary.words.size)
  claim if succeeds {
    @linked_count == old @linked_count + line_count
      and @tally.count == old @tally.count + line_count
  }

  @pieces_in_round += pieces.size
  for piece in take pieces {
    @accept(piece.summary)
    @linker.add(take piece.job, @linked_count)
    @linked_count += piece.summary.words.size
  }

  if @pieces_wanted() == 0 {
    @linker.end_round(@load.limits_so_far(@budget))
    @pieces_in_round = 0
  }
}

// Adds FASTQ's next records, in place of `add`. Chunks have to be added in order.
pub fn Packer.add_chunk(edit self, chunk: Chunk) {
  require @annotations is not none

  // A chunk is accepted whole, with no bad record in it, or the run ends.
  claim if succeeds {
    chunk.refusal is none
      and @annotation_frames.items().map(item => item.bytes)
        == (old self).annotation_frames.items().map(item => item.bytes) + [chunk.frame]
  }

  var rest = chunk.pieces[..]
  while not rest.is_empty() {
    pieces = rest.first_items(@pieces_wanted())
    @add(parallel.map(pieces, piece => @examine(piece)))
    rest = rest[pieces.size..]
  }

  if chunk.refusal is some(refusal) { fail refusal }
  if edit @annotations is some(totals) { totals.add_block(chunk.tally) }
  @annotation_frames.push(chunk.tally.count, chunk.frame)
}

spec fn Packer.is_within_budget(self) -> Bool {
  8 * @load.words + 16 * @load.count + @load.annotation_bytes <= @budget * @load.count + (4 << 20)
}

fn Packer.accept(edit self, piece: Summary) {
  proved require piece.counts_each_line()
  claim if succeeds { @tally.count == old @tally.count + piece.words.size }

  // A piece is accepted whole, with no bad line in it, or the run ends.
  claim if succeeds {
    piece.refusal is none and @count() == (old self).count() + piece.words.size
  }

  // Its annotations are counted in full, and never take what was within the budget over it.
  claim if succeeds {
    @load.annotation_bytes == old @load.annotation_bytes + piece.words.size * piece.annotation_share
  }

  claim if succeeds and (old self).is_within_budget() { @is_within_budget() }

  numbered = piece.numbered.renumbered(@count(), piece.unnumbered)
  @tally.add_all(if @settings.is_ordered { numbered } else { piece.unnumbered })

  // The input may be a stream that ends at any line, so the budget has to hold after each one.
  whole = @load.with_more(piece.words.size, piece.total_words, piece.annotation_share)
  if whole.words <= memory.max_words and whole.bytes() <= @load.allowed(@budget) {
    @load = whole
  } else {
    for words in piece.words {
      next = @load.with_more(1, words, piece.annotation_share)
      if next.words > memory.max_words { fail Refusal.too_many }
      if not next.fits(@budget) { fail Refusal.over_budget(next.bytes().ceil_div(next.count)) }
      @load = next
    }
  }

  if piece.refusal is some(refusal) { fail refusal }
}

// The next block of a region of the layout, or a run of the loners' shelves.
type Job = region(Size, skipped: Size) | loners(Size, Size)

// The most memory that a job takes, from gathering its fragments to decoding them again.
fn Job.most_bytes(self) -> Size {
  match self {
    :region(_, _) => memory.least_for_work
    :loners(_, _) => memory.least_for_work / 2
  }
}

// The same job, once so many of the first shelves have gone.
fn Job.after_discarding(self, count: Size) -> Job {
  if self is :loners(first, end) { :loners(first - count, end - count) } else { self }
}

const max_jobs_at_once = 128

// Some blocks as they're written, each with its prefix, and what's left of their job.
data Output { frames: List<List<u8>> = [], rest: Job? = none }

// All the fragments in their places, ready to be coded. `for_work` is the memory for that.
pub type Plan {
  pub readonly header: Header,
  placed: Layout,
  loners: Shelves,
  annotation_frames: Queue<Size>,
  for_work: Size,
}

// Does the rest of the chaining, which can take most of the run.
pub fn Packer.finish(edit self) -> Plan {
  claim result.header.settings == old @settings and result.header.tally == old @tally
  claim result.header.annotations == old @annotations

  header = Header(@settings, @tally, @annotations)
  usable = @load.usable(@budget) - audit.bytes_for(header)
  linked = @finish_linking(usable)
  loners = take linked.loners
  placed = Layout(
    take linked.chains,
    take linked.members,
    header.settings.is_ordered,
    usable - loners.size_in_bytes(),
  )
  for_work = memory.for_work(usable - placed.size_in_bytes() - loners.size_in_bytes())
  annotation_frames = replace(edit @annotation_frames, Queue.new<Size>())
  Plan { header, placed, loners, annotation_frames, for_work }
}

fn Packer.finish_linking(edit self, usable: Size) -> Linked {
  // Each fragment ends up as a member or as a loner, and just once.
  claim every number: u32 { result.copies(number) == Int(number < old @linked_count) }

  unfinished = replace(edit @linker, Linker(@settings))
  @linked_count = 0
  unfinished.finish(usable)
}

// Only a bug can cause these. They aren't panics, since one would leave a half-written file behind.
pub table Fault   | message: Str {
  bad_header      | "the archive's header can't be read"
  bad_block       | "a block that was just coded can't be read"
  wrong_fragments | "the archive doesn't hold the fragments that were read"
}

// Passes the archive to `write`, a piece at a time. People delete what they've packed, so all
// of it is read back here, and this fails unless the fragments are those that were added.
// A plan can be written only once. No more than `jobs_per_step` are run between two writes, and
// the archive is the same for any number.
pub fn Plan.write<E>(edit self, jobs_per_step: Size, write: fn([u8]) fails E) {
  require jobs_per_step > 0

  // Every block of fragments comes from `run_jobs`, and is within the mismatch limit that the user
  // set.
  claim before run_jobs(_, _, _, used) { used.settings == old @header.settings }
  claim never uses Columns.encode except [run_jobs]

  // What's written is what the audit has read, and it ends only when that gives back every
  // fragment.
  claim before write_header(bytes, _) { Audit.new(bytes) returned _ }
  claim before write_frames(frames, _) {
    last Audit.add(_, audited, _) returned _ and audited == frames
  }

  claim if succeeds {
    write_header.calls.size == 1
      and write_frames.calls.size == Audit.add.calls.size
      and last Audit.gives_back(_, packed, annotated) returned true
      and packed == old @header.tally
      and annotated == old @header.annotations
  }

  header = @header
  header_bytes = header.encode()
  var checked = Audit(header_bytes) catch _ { fail Fault.bad_header }
  write_header(header_bytes, write)

  var jobs = Deque.of(
    List.filled_by(@placed.region_starts.size, i => Job.region(i, 0)) + loner_jobs(@loners)
  )
  var discarded: Size = 0
  while not jobs.is_empty() {
    // What's left of a job waits for the next wave, so the steps don't change the blocks' order.
    var rests = List<Job>()
    for step in next_wave(edit jobs, @for_work).chunks(jobs_per_step) {
      running = step.map(job => job.after_discarding(discarded))
      outputs = run_jobs(running, @placed, @loners, header)

      // The shelves alone may fill the budget, and each core keeps more and more of what it has
      // freed.
      if running.last() is some(:loners(_, end)) {
        @loners.discard_first(end)
        discarded += end
      }

      rests.append(outputs.filter_map(output => output.rest))
      var frames = List<List<u8>>()
      for output in take outputs { frames.append(take output.frames) }
      checked.add(frames, @for_work) catch _ { fail Fault.bad_block }
      write_frames(frames, write)
    }

    for job in reverse rests { jobs.push_front(job) }
  }

  while @annotation_frames.count() > 0 {
    // Stating this keeps the proof's search short.
    invariant write_frames.calls.size == Audit.add.calls.size and write_header.calls.size == 1

    count = min(@annotation_frames.count(), min(jobs_per_step, audit.blocks_at_once(@for_work)))
    frames = List.filled_by(count, i => @annotation_frames.bytes_of(i))
    @annotation_frames.discard_first(count)
    checked.add(frames, @for_work) catch _ { fail Fault.bad_block }
    write_frames(frames, write)
  }

  if not checked.gives_back(header.tally, header.annotations) { fail Fault.wrong_fragments }
}

// A claim can name these, and can't name `write`.
fn write_header<E>(bytes: [u8], write: fn([u8]) fails E) { write(bytes) }

fn write_frames<E>(frames: [List<u8>], write: fn([u8]) fails E) {
  for frame in frames { write(frame) }
}

// Takes as many of the first jobs as some memory is sure to hold.
fn next_wave(edit jobs: Deque<Job>, for_work: Int) -> List<Job> {
  var wave = List<Job>(), left = for_work
  while wave.size < max_jobs_at_once and jobs.first() is some(job) and job.most_bytes() <= left {
    left -= job.most_bytes()
    wave.push(job)
    jobs.pop_front()
  }

  wave
}

// Each job is about a block's worth.
fn loner_jobs(shelves: Shelves) -> List<Job> {
  var jobs = List<Job>(), first: Size = 0, letter_count = 0
  for i in 0..shelves.count() {
    letter_count += Int(shelves.label(i).letter_count) + shelves.label(i).count
    if letter_count >= block.max_letters / 2 or i + 1 == shelves.count() {
      jobs.push(:loners(first, i + 1))
      (first, letter_count) = (i + 1, 0)
    }
  }

  jobs
}

fn run_jobs(jobs: [Job], placed: Layout, shelves: Shelves, header: Header) -> List<Output> {
  parallel.map(jobs, job => run(job, placed, shelves, header))
}

fn run(job: Job, placed: Layout, shelves: Shelves, header: Header) -> Output {
  claim before Columns.encode(made) { made.keeps_mismatch_limit(header.settings) }

  var output = Output {}
  match job {
    :region(region, skipped) => {
      (made, next) =
        vote.block_of(placed, region, skipped, Writer(header.settings, header.tally.count))
      if made is some(columns) { output.add(columns) }
      output.rest = next.map(size => Job.region(region, size))
    }
    :loners(first, end) => output.add_loners(shelves, first, end, header)
  }

  output
}

simd fn Output.add_loners(edit self, shelves: Shelves, first: Size, end: Size, header: Header) {
  empty = Writer(header.settings, header.tally.count)
  var writer = copy empty, load = block.Load {}, unknowns = List<Size>()
  for i in first..end {
    source = batch.shelf_at(shelves, i).batch()
    for fragment in source.fragments {
      source.list_unknowns(fragment, edit unknowns)
      while not load.add(fragment.length, u16(unknowns.size)) {
        @add(replace(edit writer, empty).finish())
        load = block.Load {}
      }

      writer.add_loner(source.letters, fragment.start, fragment.length, fragment.number, unknowns)
    }
  }

  @add(writer.finish())
}

fn Output.add(edit self, made: Columns) {
  bytes = made.encode()
  @frames.push(archive.block_prefix(bytes) + bytes)
}
