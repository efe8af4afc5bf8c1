// Chains the fragments as they arrive, a round at a time, within the memory that's allowed.
//
// The linker may go over its limits to shelve fragments, which the budget always has room for.
import parallel
import ./batch { Batch, Label, Shelf, Shelves, copies_labeled, copies_on }
import ./block { Settings }
import ./draft { Chain, Draft }
import ./forecast { Shape, Trend }
import ./index { Index, Seeds }
import ./layout { Members }
import ./memory { Limits }
import ./round { Job, Outcome, max_tries }
import ./search { copies_asking }

// Rounds are as large as they can be with about this many new letters. More would clash too often.
const new_letters_per_round = 1 << 21
const max_round_letters = 1 << 26

// While a round lasts, any letter can take this much. One that's new takes about as much again.
const round_bytes_per_letter = 10.0

// A fragment takes as much in a round as this many letters do, however short it is.
const letters_per_fragment = 4

// The numbers of the fragments that have become members. Their records don't always keep those.
pub spec data Numbers { all: List<Int> }

pub spec fn Numbers.copies(self, number: Int) -> Int { @all.count(each => each == number) }

pub data Linked { chains: Draft, members: Members, loners: Shelves, joined: ProofOnly<Numbers> }

pub spec fn Linked.copies(self, number: Int) -> Int {
  @joined.copies(number) + copies_on(@loners.items(), number)
}

pub type Linker {
  settings: Settings,
  // Tests lower this, to reach with little input what follows a large round.
  new_letters: Size = new_letters_per_round,
  chains: Draft = Draft.new(),
  // The index leaves out the chains before `first_id`, which have `settled_letters`.
  seeds: Index = Index.empty(),
  first_id: Size = 0,
  settled_letters: Size = 0,
  trend: Trend = Trend {},
  // These are about the round that's being gathered.
  jobs: List<Job> = [],
  pub readonly round_letters: Size = new_letters_per_round / 2,
  pub readonly is_searching: Bool = false,
  // Every fragment of the earlier rounds is in one of these four.
  members: Members = Members.new(),
  joined: ProofOnly<Numbers> = proof_only(Numbers { all: [] }),
  misfits: Shelves = Shelves.new(),
  loners: Shelves = Shelves.new(),
  postponed: Shelves = Shelves.new(),
  postponed_letters: Size = 0,
  // How much more the fragments that were last resumed took than their shelves, as a share of
  // those.
  swelling: F64 = 0.0,
  // The allocator may hold on to what the largest round has taken.
  most_round_bytes: Int = 0,
}
  // A round that doesn't search answers no requests, so their fragments would be lost.
  claim @is_searching or every job in @jobs { job.requests.is_empty() }

// In how many places the linker has the fragment with this number.
pub spec fn Linker.copies(self, number: Int) -> Int {
  @joined.copies(number)
    + copies_on(@misfits.items(), number)
    + copies_on(@loners.items(), number)
    + copies_on(@postponed.items(), number)
    + copies_in_jobs(@jobs, number)
}

spec fn copies_in_jobs(jobs: [Job], number: Int) -> Int {
  jobs.sum(job => job.copies(number - job.searched.first_number))
}

spec fn copies_requested(jobs: [Job], number: Int) -> Int {
  jobs.sum(job => copies_asking(job.requests, number - job.searched.first_number))
}

pub fn Linker.new(settings: Settings) -> Linker {
  claim every number: u32 { result.copies(number) == 0 }

  Linker { settings }
}

// Any core can do this. The job has to be added before the round ends.
pub fn Linker.prepare(self, source: Batch) -> Job {
  claim result.is_for(source)

  if @is_searching { Job(source, @chains, @seeds, @settings) } else { Job.postponing(source) }
}

pub fn Linker.add(edit self, take job: Job, first_number: Size) {
  require @is_searching or job.requests.is_empty()
  claim every number: u32 {
    @copies(number) == (old self).copies(number) + (old job).copies(number - first_number)
  }

  job.searched.first_number = first_number
  @jobs.push(job)
}

pub fn Linker.end_round(edit self, limits: Limits) {
  claim every number: u32 { @copies(number) == (old self).copies(number) }

  if @is_searching and @postponed_letters >= @min_round() { @resume(@round_letters / 2, limits) }

  @settle(limits)
  if @seeds.size_in_bytes() > @room_for_index(limits) { @seeds = Index.empty() }

  // A third of the round is left for postponed fragments, if there are enough.
  in_all = @next_round_letters(3 * @new_letters / 2, limits)
  shared = if @postponed_letters >= @min_round() { in_all / 3 } else { 0 }
  @round_letters = max(in_all - shared, @min_round())
  needed = @trend.after(@round_letters * 3 / 2)

  // Rounds will be larger once there's more memory.
  planned = max(@round_letters, @new_letters) * 3 / 2
  if not @shape().holds(needed)
      and @trend.shape_for_more(planned, @room_for_index(limits)) is some(shape) {
    @make_index(shape)
  }

  @is_searching =
    @shape().holds(needed) and 2 * @trend.bytes_for(needed - @trend.drafted) <= @room(limits)
}

pub fn Linker.finish(take self, usable: Size) -> Linked {
  claim every number: u32 { result.copies(number) == (old self).copies(number) }

  limits = Limits { usable }
  @settle(limits)
  @drain(limits)

  // Misfits often overlap each other, as two with bad ends do. So they get an index of their own.
  (@seeds, @first_id, @settled_letters) = (Index.empty(), @chains.chains.size, @chains.letter_count)
  @trend = Trend { fragment_length: @trend.fragment_length }
  while @misfits.count() > 0 {
    invariant @jobs.is_empty()
      and every number: u32 { @copies(number) == (old self).copies(number) }

    shelf = batch.shelf_at(@misfits, 0)
    @misfits.discard_first(1)
    @postpone(Label { ..shelf.label, tries: max_tries - 2 }, shelf.bytes)
  }

  @drain(limits)

  @loners.append(take @misfits)
  Linked { chains: take @chains, members: take @members, loners: take @loners, joined: @joined }
}

// Runs rounds until no fragment is postponed.
fn Linker.drain(edit self, limits: Limits) {
  proved require @jobs.is_empty()
  claim @jobs.is_empty() and @postponed.items().is_empty()
  claim every number: u32 { @copies(number) == (old self).copies(number) }

  // Searching leaves gaps in the memory, which there's room for only within what's usable.
  if @laid_out_bytes() > limits.usable {
    @postponed_letters = 0
    return @loners.append(replace(edit @postponed, Shelves.new()))
  }

  @is_searching = true
  while @postponed.count() > 0 {
    @plan_last_index(limits)
    @resume(@next_round_letters(@new_letters, limits), limits)
    @settle(limits)
  }
}

// Makes the index again if it's full and can be better, or if it's taking the drafts' room.
fn Linker.plan_last_index(edit self, limits: Limits) {
  letter_count = min(@next_round_letters(@new_letters, limits), @postponed_letters)
  is_full = not @shape().holds(@trend.after(letter_count))
  is_starved = @room(limits) <= letter_count
  if not is_full and not is_starved { return }

  // About a third of the shelves' memory will be free for the drafts by the time that it's needed.
  room = max(@room_for_index(limits) - @expected_swelling(), 0)
  shape = @trend.last_shape(
    letter_count,
    @postponed_letters - letter_count,
    room,
    room + @chains.size_in_bytes() + @postponed.size_in_bytes() / 3,
    @seeds.rarity,
    is_starved,
  )
  if shape.rarity > @seeds.rarity
      or (is_full and shape.slot_count > @seeds.slot_count() * 9 / 8)
      or (not is_full and shape.slot_count < @seeds.slot_count() / 2) {
    @make_index(shape)
  }
}

fn Linker.min_round(self) -> Size { @new_letters / 2 }

fn Linker.next_round_letters(self, new_letters: Size, limits: Limits) -> Size {
  wanted = F64(new_letters) / @trend.new_share
  affordable = F64(@room_for_work(limits)) / (round_bytes_per_letter * (1.0 + @trend.new_share))
  min(wanted, affordable).to_int_clamped(0, max_round_letters)
}

// Adds jobs for about this many of the postponed letters.
fn Linker.resume(edit self, letter_count: Size, limits: Limits) {
  proved require @is_searching
  claim every number: u32 { @copies(number) == (old self).copies(number) }

  var count: Size = 0, total = 0
  while total < letter_count and count < @postponed.count() {
    label = @postponed.label(count)
    total += label.letter_count + letters_per_fragment * Int(label.count)
    @postponed_letters -= label.letter_count
    count += 1
  }

  // A member with many edits takes more than it did on its shelf, and there may be no room for
  // that.
  var room = @room(limits), total_growth = 0, shelved = 0
  resumed = parallel.filled_by(count, k => @prepare_postponed(k))
  spec shelves = @postponed.items()
  for i, job in take resumed {
    invariant identical(@postponed.items(), shelves)
    invariant every number: u32 {
      @copies(number) == (old self).copies(number) + copies_on(shelves[..i], number)
    }

    growth = job.kept_bytes() - @postponed.size_of(i)
    (total_growth, shelved) = (total_growth + growth, shelved + @postponed.size_of(i))
    if growth > max(room, 0) {
      @loners.push(@postponed.label(i), @postponed.bytes_of(i))
      continue
    }

    room -= growth
    @jobs.push(job)
    @jobs[@jobs.size - 1].searched.tries = @postponed.label(i).tries
  }

  @swelling = F64(total_growth) / F64(shelved + 1)
  @postponed.discard_first(count)
}

fn Linker.prepare_postponed(self, index: Size) -> Job {
  claim index < @postponed.items().size and result.searched.first_number == 0
  claim every number: u32 {
    result.copies(number)
      == copies_labeled(@postponed.items()[index].label, @postponed.items()[index].bytes, number)
  }

  @prepare(batch.shelf_at(@postponed, index).batch())
}

// Keeps what the round's jobs have found, and makes the changes that they ask for.
fn Linker.settle(edit self, limits: Limits) {
  claim @jobs.is_empty()
  claim every number: u32 { @copies(number) == (old self).copies(number) }

  var jobs = @jobs.take()
  if jobs.is_empty() { return }
  found_bytes = jobs.sum(job => job.kept_bytes())
  for i, edit job in jobs {
    invariant @jobs.is_empty() and jobs[i..] == (old @jobs)[i..]
    invariant every number: u32 {
      @copies(number)
          + copies_requested(jobs[..i], number)
          + copies_in_jobs((old @jobs)[i..], number)
        == (old self).copies(number)
    }

    @keep(edit job.searched)
  }

  fragment_count = jobs.sum(job => job.fragment_count)
  letter_count = jobs.sum(job => job.letter_count)
  @trend.fragment_length = letter_count / max(fragment_count, 1)
  if not @is_searching { return }

  spec ungranted = jobs
  round_bytes = found_bytes + round.grant(
    edit jobs,
    @chains.chains.size,
    @room(limits) - @expected_swelling(),
    @room_for_work(limits),
    limits.lasting is none,
  )
  @most_round_bytes = max(@most_round_bytes, round_bytes)
  var grown = parallel.map(jobs, job => job.grow(@chains, @settings, @seeds.rarity))
  var outdated = List<List<Chain>>(), new_seeds = List<Seeds>()
  prove every number: u32 {
    copies_requested(jobs, number) == copies_requested(ungranted, number)
  }

  for i, edit next in grown {
    invariant @jobs.is_empty() and grown.size == jobs.size
    invariant every later in i..grown.size {
      grown[later].outcome.first_number == jobs[later].searched.first_number and every number: Int {
        grown[later].outcome.copies(number) == copies_asking(jobs[later].requests, number)
      }
    }

    invariant every number: u32 {
      @copies(number) + copies_requested(jobs[i..], number) == (old self).copies(number)
    }

    @keep(edit next.outcome)
    outdated.push(@chains.apply(edit next.growths))
    new_seeds.push(replace(edit next.seeds, Seeds.empty()))
  }

  for chains in outdated { @chains.forget(chains) }
  _ = parallel.both_complete(() => @seeds.insert(@chains, new_seeds), () => outdated.clear())
  @chains.shorten_paths(fragment_count)

  @trend.new_share = min(F64(jobs.sum(job => job.gain())) / F64(letter_count + 1), 1.0)
  @trend.drafted_before = replace(edit @trend.drafted, @chains.letter_count - @settled_letters)
}

// Takes the fragments out of an outcome.
fn Linker.keep(edit self, edit outcome: Outcome) {
  claim outcome.first_number == old outcome.first_number
  claim every number: u32 {
    @copies(number)
      == (old self).copies(number) + (old outcome).copies(number - outcome.first_number)
  }

  (tries, first_number) = (outcome.tries, outcome.first_number)
  var taken = replace(edit outcome, Outcome { tries, first_number })
  if taken.members.size_in_bytes() > 0 {
    @members.push(u32(first_number), taken.members.to_store())
    @joined = proof_only(
      Numbers { all: @joined.all + taken.members.added.map(number => number + first_number) }
    )
  }

  Outcome { misfits, postponed, .. } = taken
  if misfits.label.count > 0 {
    @misfits.push(Label { ..misfits.label, first_number: u32(first_number) }, misfits.bytes)
  }

  if postponed.label.count > 0 {
    label = Label { ..postponed.label, first_number: u32(first_number), tries: u8(tries) }
    @postpone(label, postponed.bytes)
  }
}

fn Linker.postpone(edit self, label: Label, shelved: [u8]) {
  claim every number: u32 {
    @copies(number) == (old self).copies(number) + copies_labeled(label, shelved, number)
  }

  if label.tries >= max_tries { return @loners.push(label, shelved) }
  @postponed_letters += label.letter_count
  @postponed.push(label, shelved)
}

fn Linker.shape(self) -> Shape {
  Shape { rarity: @seeds.rarity, slot_count: @seeds.slot_count() }
}

fn Linker.make_index(edit self, shape: Shape) {
  @seeds = Index.empty()  // The old table is freed first.
  @seeds = Index(@chains, shape.rarity, shape.slot_count, @first_id)
}

// All that can't be given up again.
fn Linker.lasting_bytes(self) -> Size {
  @members.size_in_bytes()
    + @misfits.size_in_bytes()
    + @loners.size_in_bytes()
    + @postponed.size_in_bytes()
    + @chains.size_in_bytes()
}

// Members save more than new chains do, so this much is kept for those that are still to come.
fn Linker.expected_swelling(self) -> Size {
  size = @postponed.size_in_bytes()
  (@swelling * F64(size)).to_int_clamped(0, size)
}

fn Linker.room_for_index(self, limits: Limits) -> Size { max(limits.usable - @lasting_bytes(), 0) }

fn Linker.laid_out_bytes(self) -> Size { @lasting_bytes() + layout.bytes_for(@chains, @members) }

// What's free for a round, or for what lasts. The layout will take the index's place.
fn Linker.free_bytes(self, limits: Limits, round_bytes: Int) -> Int {
  free = limits.usable - max(@laid_out_bytes(), @lasting_bytes() + @seeds.size_in_bytes())
  lasting = limits.lasting else return free
  min(free, lasting - @laid_out_bytes() - round_bytes)
}

fn Linker.room_for_work(self, limits: Limits) -> Size { memory.for_work(@free_bytes(limits, 0)) }

// How much more may last.
fn Linker.room(self, limits: Limits) -> Int {
  @free_bytes(limits, max(@most_round_bytes - memory.usual_for_work, 0))
}
