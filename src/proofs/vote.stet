part of vote

// Why the counting sort in `sorted_members` keeps each member once.

spec fn starting_at(members: [Member], start: Int) -> List<Member> {
  members.filter(member => member.start == start)
}

spec fn count_before(members: [Member], start: Int) -> Int {
  members.count(member => member.start < start)
}

proof fn counts_step(members: [Member], start: Int) {
  claim count_before(members, start + 1)
    == count_before(members, start) + starting_at(members, start).size
}

proof fn runs_are_apart(members: [Member], low: Int, high: Int) {
  claim if low < high {
    count_before(members, low) + starting_at(members, low).size <= count_before(members, high)
  }
}

// Those of the first `done` members that have this start are in its run, which now ends at `slot`.
spec fn is_placed(sorted: [Member], members: [Member], done: Int, start: Int, slot: Int) -> Bool {
  first = count_before(members, start)
  0 <= done <= members.size
    and first <= slot <= sorted.size
    and sorted[first..slot] == starting_at(members[..done], start)
}

proof fn places_one_more(
  sorted: [Member],
  members: [Member],
  done: Int,
  start: Int,
  slot: Int,
  target: Int,
) {
  require 0 <= done < members.size, sorted.size == members.size

  spec member = members[done]

  require is_placed(sorted, members, done, start, slot),
    is_placed(sorted, members, done, member.start, target)

  claim target < sorted.size
    and is_placed(
      sorted.with_item_at(target, member),
      members,
      done + 1,
      start,
      slot + Int(start == member.start),
    )

  prove members[..done + 1] == members[..done] + [member]
  prove starting_at(members[..done], member.start).size < starting_at(members, member.start).size
  prove starting_at(members[..done], start).size <= starting_at(members, start).size
  counts_step(members, member.start)
  runs_are_apart(members, start, member.start)
}

proof fn all_are_placed(sorted: [Member], members: [Member], slots: [u16], end: Int, number: u32) {
  require 0 <= end <= slots.size, sorted.size == members.size
  require every start, slot in slots { is_placed(sorted, members, members.size, start, slot) }
  decreases end
  claim copies_among(sorted[..count_before(members, end)], number)
    == members.count(member => member.start < end and member.number == number)

  if end > 0 {
    all_are_placed(sorted, members, slots, end - 1, number)
    counts_step(members, end - 1)
  }
}
