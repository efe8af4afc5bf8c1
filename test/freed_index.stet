// The linker counts an index's memory as free once it has dropped the index, and spends it on what
// lasts. So whatever an index's size, dropping it has to give that memory back to the system.
import io
import random
import /src/draft { Draft }
import /src/index { Index }
import /src/input

// What the allocator may keep of the seeds that were waiting while an index was made.
const allowance = 12 << 20

// It has seeds enough to reach every page of an index.
fn one_chain() -> Draft {
  var rng = random.new(1), chains = Draft.new()
  text = List.filled_by(60_000, _ => "ACGT"[rng.below(4)])
  source = input.read_piece(0, text.size, (at, edit buffer) => {
    input.copy_into(edit buffer, text[at..])
  }).batch

  var growths = [draft.start_chain(0, source, source.fragments[0])]
  _ = chains.apply(edit growths)
  chains
}

// This is none on a system that doesn't say.
fn resident_bytes() -> Int? {
  status = io.read_text("/proc/self/status") catch io.Error { reason: :missing, .. } { return none }
  line = try status.lines().first_where(line => line.starts_with("VmRSS:"))
  1024 * try line.words().get(1)?.to_int()
}

fn main() -> u8 {
  chains = one_chain()
  at_first = resident_bytes() else {
    io.save("{Env.get("SKIP_FILE") else panic("it's run as a script")}", "it needs Linux")
    return 0
  }

  for megabytes in 1..=48 {
    _ = Index(chains, 0, (megabytes << 20) / index.slot_size)
    kept = (resident_bytes() else panic("it could be measured before")) - at_first
    if kept > allowance {
      return io.report(1, "after an index of {megabytes} MiB was dropped, {kept} bytes were kept")
    }
  }

  0
}
