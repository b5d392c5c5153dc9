// Builds values for the other tests.
import system { FileTime }
import ./card { CardFile }
import ./content { Content, digest_of }

pub fn sample_content(text: Str) -> Content {
  Content { size: text.size, head: digest_of(text), sha256: digest_of(text) }
}

pub fn sample_file(path: Str, text: Str, minute: Int = 0) -> CardFile {
  CardFile { path, modified: FileTime.from_seconds(minute * 60), content: sample_content(text) }
}
