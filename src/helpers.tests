// Conversions between plain lists of letters and the program's types, for several modules' tests.
import ./archive { Header }
import ./block { Settings }
import ./pages { Lines }
import ./tally { Tally }

pub fn hash_of(text: [u8], padding: u8 = 0) -> u64 {
  tally.hash_line(text.list() + List.filled(tally.row_size, padding), text.size)
}

// Returns a block's fragments and their numbers.
pub fn fragments_in(bytes: [u8], settings: Settings, total: Size) -> List<(List<u8>, u32)> {
  header = Header { settings, tally: Tally { count: total } }
  decoded = pages.decode(bytes, header)
  var found = List<(List<u8>, u32)>(), lines = Lines.new()
  for page in decoded.pages {
    lines.spell(page, [decoded.letters], header)
    var at = 0
    page.each((_, record) => {
      found.push((lines.text()[at..at + record.head.length].list(), record.head.number))
      at += Int(record.head.length) + 1
    })
  }

  found
}
