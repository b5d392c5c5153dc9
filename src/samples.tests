// Builds values for the other tests.
import system { FileTime }
import ./card { CardFile }
import ./content { Content, digest_of }
import ./layout { Bundle, Item }

pub fn sample_content(text: Str) -> Content {
  Content { size: text.size, head: digest_of(text), sha256: digest_of(text) }
}

pub fn sample_file(path: Str, text: Str, minute: Int = 0) -> CardFile {
  CardFile { path, modified: FileTime.from_seconds(minute * 60), content: sample_content(text) }
}

pub fn sample_bundle(pieces: [Str]) -> Bundle {
  items =
    pieces.map(text => Item { card: "A", path: text, content: sample_content(text), home: text })
  Bundle { kind: if pieces.size == 1 { :clip } else { :spanned_take }, items }
}
