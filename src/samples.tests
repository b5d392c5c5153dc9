// Builds values for the other tests.
import system { FileTime }
import ./card { CardFile }
import ./content { Content, digest_of }
import ./layout { Bundle, Item }

pub fn sample_content(text: Str) -> Content {
  Content { size: text.size, head: digest_of(text), sha256: digest_of(text) }
}

pub fn sample_file(path: Str, text: Str, minute: Int = 0) -> CardFile {
  CardFile { path, modified: FileTime.from_seconds(minute * 60), content: sample_content(text) }
}

pub fn sample_bundle(pieces: [Str]) -> Bundle {
  items = pieces.map(text => {
    card_home = "cardclear/cards/A/{text}"
    Item { card: "A", path: text, content: sample_content(text), home: text, card_home }
  })

  Bundle { kind: if pieces.size == 1 { :clip } else { :spanned_take }, items }
}

// An AVCHD stream that sends each of these times, with a packet of picture after each.
pub fn sample_stream(times: [Int]) -> List<u8> {
  var stream = List<u8>()
  for time in times {
    stream.extend([0, 0, 0, 0, 0x47, 0x10, 0x01, 0x20, 183, 0x10])
    stream.put_be32(u32(time / 2))
    stream.push(u8(time % 2 * 0x80 + 0x7e))
    stream.grow_by(177, 0)
    stream.extend([0, 0, 0, 0, 0x47, 0x10, 0x11, 0x10])
    stream.grow_by(184, 0xff)
  }

  stream
}
