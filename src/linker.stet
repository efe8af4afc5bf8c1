// Chains the fragments as they arrive, a round at a time, within the memory that's allowed.
//
// `allowed` is always the memory for all that the linker keeps. It may go over that to shelve
// fragments, which the budget always has room for.
import parallel
import ./batch { Batch, Label, Shelf, Shelves }
import ./block { Settings }
import ./draft { Chain, Draft }
import ./forecast { Shape, Trend }
import ./index { Index, Seeds }
import ./layout { Members }
import ./memory
import ./round { Job, Outcome, max_tries }

// Rounds are as large as they can be with about this many new letters. More would clash too often.
const new_letters_per_round = 1 << 21
const min_round_letters = 1 << 20
const max_round_letters = 1 << 26

// While a round lasts, a letter that turns out to be new can take this much.
const round_bytes_per_letter = 12

pub data Linked { chains: Draft, members: Members, loners: Shelves }

pub type Linker {
  settings: Settings,
  chains: Draft = Draft.new(),
  // The index leaves out the chains before `first_id`, which have `settled_letters`.
  seeds: Index = Index.empty(),
  first_id: Size = 0,
  settled_letters: Size = 0,
  trend: Trend = Trend {},
  // These are about the round that's being gathered.
  jobs: List<Job> = [],
  pub readonly round_letters: Size = min_round_letters,
  is_searching: Bool = false,
  // Every fragment of the earlier rounds is in one of these four.
  members: Members = Members.new(),
  misfits: Shelves = Shelves.new(),
  loners: Shelves = Shelves.new(),
  postponed: Shelves = Shelves.new(),
  most_kept_bytes: Size = 0,
  postponed_letters: Size = 0,
}

pub fn Linker.new(settings: Settings) -> Linker { Linker { settings } }

// Any core can do this. The job has to be added before the round ends.
pub fn Linker.prepare(self, source: Batch) -> Job {
  if @is_searching { Job(source, @chains, @seeds, @settings) } else { Job.postponing(source) }
}

pub fn Linker.add(edit self, take job: Job, first_number: Size) {
  job.searched.first_number = first_number
  @jobs.push(job)
}

pub fn Linker.end_round(edit self, allowed: Size) {
  if @is_searching and @postponed_letters >= min_round_letters { @resume(@round_letters / 2) }
  @settle(allowed)

  @plan_round(allowed)
  needed = @trend.after(@round_letters * 3 / 2)
  if not @shape().holds(needed)
      and @trend.shape_for_more(@round_letters * 3 / 2, @room_for_index(allowed)) is some(shape) {
    @make_index(shape)
  }

  @is_searching = @shape().holds(needed) and needed - @trend.drafted <= @room(allowed)
}

pub fn Linker.finish(take self, allowed: Size) -> Linked {
  @settle(allowed)
  @drain(allowed)

  // Misfits often overlap each other, as two with bad ends do. So they get an index of their own.
  (@seeds, @first_id, @settled_letters) = (Index.empty(), @chains.chains.size, @chains.letter_count)
  @trend = Trend { fragment_length: @trend.fragment_length }
  while @misfits.count() > 0 {
    shelf = batch.shelf_at(@misfits, 0)
    @misfits.discard_first(1)
    @postpone(Label { ..shelf.label, tries: max_tries - 2 }, shelf.bytes)
  }

  @drain(allowed)

  @loners.append(take @misfits)
  Linked { chains: take @chains, members: take @members, loners: take @loners }
}

// Runs rounds until no fragment is postponed.
fn Linker.drain(edit self, allowed: Size) {
  @is_searching = true
  while @postponed.count() > 0 {
    @plan_round(allowed)
    letter_count = min(@round_letters, @postponed_letters)
    if not @shape().holds(@trend.after(letter_count)) {
      // The drafts' letters will go where the shelves were.
      total_room = max(allowed - @most_kept_bytes, 0) + @trend.after(@postponed_letters) / 4
      shape = @trend.last_shape(
        letter_count,
        @postponed_letters - letter_count,
        @room_for_index(allowed),
        total_room,
      )
      if shape.rarity > @seeds.rarity or shape.slot_count > @seeds.slot_count() * 9 / 8 {
        @make_index(shape)
      }
    }

    @resume(@round_letters)
    @settle(allowed)
  }
}

fn Linker.plan_round(edit self, allowed: Size) {
  wanted = (F64(new_letters_per_round) / @trend.new_share).to_int_clamped(0, max_round_letters)
  @round_letters = max(min(wanted, @room(allowed) / round_bytes_per_letter), min_round_letters)
}

// Adds jobs for about this many of the postponed letters.
fn Linker.resume(edit self, letter_count: Size) {
  var count: Size = 0, total = 0
  while total < letter_count and count < @postponed.count() {
    label = @postponed.label(count)
    total += Int(label.letter_count) + label.count
    @postponed_letters -= label.letter_count
    count += 1
  }

  for i, job in take parallel.filled_by(
    count,
    k => @prepare(batch.shelf_at(@postponed, k).batch()),
  ) {
    @jobs.push(job)
    @jobs[@jobs.size - 1].searched.tries = @postponed.label(i).tries
  }

  @postponed.discard_first(count)
}

// Keeps what the round's jobs have found, and makes the changes that they ask for.
fn Linker.settle(edit self, allowed: Size) {
  var jobs = @jobs.take()
  if jobs.is_empty() { return }
  for edit job in jobs { @keep(edit job.searched) }

  fragment_count = jobs.sum(job => job.fragment_count)
  letter_count = jobs.sum(job => job.letter_count)
  @trend.fragment_length = letter_count / max(fragment_count, 1)
  if not @is_searching { return }

  round.grant(
    edit jobs,
    @chains.chains.size,
    @room(allowed),
    memory.for_work(@room(allowed), 0),
    true,
  )
  var grown = parallel.map(jobs, job => job.grow(@chains, @settings, @seeds.rarity))
  var outdated = List<List<Chain>>(), new_seeds = List<Seeds>()
  for edit next in grown {
    @keep(edit next.outcome)
    outdated.push(@chains.apply(edit next.growths))
    new_seeds.push(replace(edit next.seeds, Seeds.empty()))
  }

  for chains in outdated { @chains.forget(chains) }
  _ = parallel.both_complete(() => @seeds.insert(@chains, new_seeds), () => outdated.clear())
  @chains.shorten_paths(fragment_count)

  @trend.new_share = min(F64(jobs.sum(job => job.gain())) / F64(letter_count + 1), 1.0)
  @trend.drafted_before = replace(edit @trend.drafted, @chains.letter_count - @settled_letters)
}

// Takes the fragments out of an outcome.
fn Linker.keep(edit self, edit outcome: Outcome) {
  (tries, first_number) = (outcome.tries, outcome.first_number)
  var taken = replace(edit outcome, Outcome { tries, first_number })
  if taken.members.size_in_bytes() > 0 {
    @members.push(u32(first_number), taken.members.to_store())
  }

  Outcome { misfits, postponed, .. } = taken
  if misfits.label.count > 0 {
    @misfits.push(Label { ..misfits.label, first_number: u32(first_number) }, misfits.bytes)
  }

  if postponed.label.count > 0 {
    label = Label { ..postponed.label, first_number: u32(first_number), tries: u8(tries) }
    @postpone(label, postponed.bytes)
  }

  @most_kept_bytes = max(@most_kept_bytes, @kept_bytes())
}

fn Linker.postpone(edit self, label: Label, shelved: [u8]) {
  if label.tries >= max_tries { return @loners.push(label, shelved) }
  @postponed_letters += label.letter_count
  @postponed.push(label, shelved)
}

fn Linker.kept_bytes(self) -> Size {
  @members.size_in_bytes()
    + @misfits.size_in_bytes()
    + @loners.size_in_bytes()
    + @postponed.size_in_bytes()
}

fn Linker.shape(self) -> Shape {
  Shape { rarity: @seeds.rarity, slot_count: @seeds.slot_count() }
}

fn Linker.make_index(edit self, shape: Shape) {
  @seeds = Index.empty()  // The old table is freed first.
  @seeds = Index(@chains, shape.rarity, shape.slot_count, @first_id)
}

// What the shelves free can hold the drafts' letters, but not the index or other large lists.
fn Linker.room_for_index(self, allowed: Size) -> Size {
  max(allowed - @most_kept_bytes - @chains.size_in_bytes(), 0)
}

// The layout's copy of the drafts will take the index's place.
fn Linker.room(self, allowed: Size) -> Size {
  max(
    @room_for_index(allowed)
      - max(index.slot_size * @seeds.slot_count(), layout.bytes_for(@chains, @members)),
    0,
  )
}
