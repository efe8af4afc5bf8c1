// Turns lines of letters into an archive.
import ./archive { Header, Tally }
import ./block { Settings }
import ./chainer { Chainer }
import ./fragments { Store }

pub type Packer { settings: Settings, store: Store = Store.new(), tally: Tally = Tally {} }

pub fn Packer.new(settings: Settings) -> Packer { Packer { settings } }

pub fn Packer.count(self) -> Size { @store.count }

pub fn Packer.add(edit self, line: [u8]) {
  @store.add(line, @store.count)
  @tally.add(line)
}

// Passes the archive to `write`, a piece at a time.
pub fn Packer.finish<E>(self, write: fn([u8]) fails E) {
  write(Header { settings: @settings, tally: @tally }.encode())
  var chainer = Chainer(@store, @settings.mismatch_limit, 2)
  while chainer.next_block(@store) is some(made) {
    bytes = block.encode(made, @store)
    write(archive.block_prefix(bytes))
    write(bytes)
  }
}
