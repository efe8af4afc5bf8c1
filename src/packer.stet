// Turns lines of letters into an archive.
import parallel
import ./archive { Header }
import ./block { Block, Settings }
import ./chainer { Chainer }
import ./fragments { Refusal, Store }
import ./memory { Budget, Load }
import ./pages
import ./tally { Tally }

pub type Packer {
  settings: Settings,
  budget: Budget,
  store: Store = Store.new(),
  tally: Tally = Tally {},
}

pub fn Packer.new(settings: Settings, budget: Budget) -> Packer { Packer { settings, budget } }

// The number of lines that have been accepted.
pub fn Packer.count(self) -> Size { @tally.count }

fn Packer.load(self) -> Load {
  Load { count: u32(@store.count), words: u32(@store.size_in_words()) }
}

// The input may be a stream that ends at any line, so the budget has to hold after each one. A
// packer that has refused a line can't be used again.
pub fn Packer.add(edit self, line: [u8]) {
  number = @store.count
  @store.add(line, number)
  if memory.plan(@load(), @budget) is none {
    fail Refusal.over_budget(@load().bytes(1).ceil_div(@store.count))
  }

  hash = tally.hash_line(concat([line, [u8(0); tally.row_size]]), line.size)
  @tally.add(tally.numbered(hash, if @settings.is_ordered { number } else { 0 }))
}

// Passes the archive to `write`, a piece at a time. People delete what they've packed, so each
// block is decoded again here, and this doesn't return unless the fragments are those that were
// added.
pub fn Packer.finish<E>(self, write: fn([u8]) fails E) {
  write(Header { settings: @settings, tally: @tally }.encode())

  per_end = memory.plan(@load(), @budget) else panic("`add` has kept to the budget")
  var chainer = Chainer(@store, @settings.mismatch_limit, per_end), decoded = Tally {}
  var next = chainer.next_block(@store)
  while next.take() is some(made) {
    // One core codes this block while another finds the chains for the next.
    (bytes, following) = parallel.both_complete(
      () => @encode_and_tally(made, edit decoded),
      () => chainer.next_block(@store),
    )

    write(archive.block_prefix(bytes))
    write(bytes)
    next = following
  }

  if decoded != @tally {
    panic("the archive doesn't hold the fragments that were read")
  }
}

fn Packer.encode_and_tally(self, made: Block, edit decoded: Tally) -> List<u8> {
  bytes = block.encode(made, @store, @settings)
  header = Header { settings: @settings, tally: @tally }
  decoded.add_all(pages.tally_block(bytes, header) catch _ {
    panic("a block that was just coded can't be decoded")
  })

  bytes
}
