// Turns lines of letters into an archive.
import parallel
import ./archive { Header, Tally }
import ./block { Block, Settings }
import ./chainer { Chainer }
import ./fragments { Store }

pub type Packer { settings: Settings, store: Store = Store.new(), tally: Tally = Tally {} }

pub fn Packer.new(settings: Settings) -> Packer { Packer { settings } }

pub fn Packer.count(self) -> Size { @store.count }

pub fn Packer.add(edit self, line: [u8]) {
  number = @store.count
  @store.add(line, number)
  @tally.add(line, if @settings.is_ordered { number } else { none })
}

// Passes the archive to `write`, a piece at a time. People delete what they've packed, so each
// block is decoded again here, and this doesn't return unless the fragments are those that were
// added.
pub fn Packer.finish<E>(self, write: fn([u8]) fails E) {
  write(Header { settings: @settings, tally: @tally }.encode())

  var chainer = Chainer(@store, @settings.mismatch_limit, 2), decoded = Tally {}
  var next = chainer.next_block(@store)
  while next.take() is some(made) {
    // One core codes this block while another finds the chains for the next.
    (bytes, following) = parallel.both_complete(
      () => @encode_and_tally(made, edit decoded),
      () => chainer.next_block(@store),
    )

    write(archive.block_prefix(bytes))
    write(bytes)
    next = following
  }

  if decoded != @tally {
    panic("the archive doesn't hold the fragments that were read")
  }
}

fn Packer.encode_and_tally(self, made: Block, edit decoded: Tally) -> List<u8> {
  bytes = block.encode(made, @store, @settings)
  block.decode(
    bytes,
    @settings,
    @store.count,
    (text, number) => decoded.add(text, number),
  ) catch _ {
    panic("a block that was just coded can't be decoded")
  }

  bytes
}
