// Turns lines of letters into an archive.
import ./archive { Header, Tally }
import ./block { Block, Settings }
import ./fragments { Store }

pub type Packer { settings: Settings, store: Store = Store.new(), tally: Tally = Tally {} }

pub fn Packer.new(settings: Settings) -> Packer { Packer { settings } }

pub fn Packer.count(self) -> Size { @store.count }

pub fn Packer.add(edit self, line: [u8]) {
  @store.add(line, @store.count)
  @tally.add(line)
}

// Passes the archive to `write`, a piece at a time.
pub fn Packer.finish<E>(self, write: fn([u8]) fails E) {
  write(Header { settings: @settings, tally: @tally }.encode())
  var next = @store.first()
  while next is not none {
    var loners = Block {}, letters = 0
    while next is some(handle) and loners.loners.size < block.max_fragments {
      letters += @store.get(handle).length
      if letters > block.max_letters { break }
      loners.loners.push(handle)
      next = @store.after(handle)
    }

    bytes = block.encode(loners, @store)
    write(archive.block_prefix(bytes))
    write(bytes)
  }
}
