// Turns lines of letters into an archive.
import ./archive { Header, Tally }
import ./block { Settings }
import ./chainer { Chainer }
import ./fragments { Store }

pub type Packer { settings: Settings, store: Store = Store.new(), tally: Tally = Tally {} }

pub fn Packer.new(settings: Settings) -> Packer { Packer { settings } }

pub fn Packer.count(self) -> Size { @store.count }

pub fn Packer.add(edit self, line: [u8]) {
  number = @store.count
  @store.add(line, number)
  @tally.add(line, if @settings.is_ordered { number } else { none })
}

// Passes the archive to `write`, a piece at a time.
pub fn Packer.finish<E>(self, write: fn([u8]) fails E) {
  write(Header { settings: @settings, tally: @tally }.encode())
  var chainer = Chainer(@store, @settings.mismatch_limit, 2)
  while chainer.next_block(@store) is some(made) {
    bytes = block.encode(made, @store, @settings)
    write(archive.block_prefix(bytes))
    write(bytes)
  }
}
