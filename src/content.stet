// What a file holds, as opposed to what it's called. This is the only test of matching footage.
import codec
import io
import sha256
import system { FileTime }
import ./reads { Reads }

pub const head_bytes = 1 << 16

// A SHA-256 digest, in lower-case hex.
pub type Digest = Text where it.size == 64, it.bytes.all(digit => digit is '0'..='9' | 'a'..='f')

// `head` covers just the first 64 KiB. Cameras cut long takes into files of one size, and it rules
// most of those out without reading them whole.
pub data Content { size: Size, head: Digest, sha256: Digest }

// Shows that a file has changed, but never that two files match. It leaves out the inode, which on
// FAT and exFAT can change while the file doesn't.
pub data Stamp { size: Int, modified: FileTime }

pub fn Stamp.of(stat: io.Stat) -> Stamp { Stamp { size: stat.size, modified: stat.modified } }

pub fn digest_of(bytes: [u8]) -> Digest { codec.hex(sha256.sha256(bytes)) }

pub fn read_head(file: io.File) -> Digest {
  head = file.read_exact(0, min(file.size(), head_bytes)) else fail file.error(:changed)
  digest_of(head)
}

// Reads the whole file. Fails if it changes meanwhile.
pub fn read_content(file: io.File) -> Content {
  // Nothing is hashed until the command has had its say on where the bytes come from.
  claim before io.File.read_with(source, _, _, _) {
    any Reads.prepare(prepared) returned _ { prepared.name == source.name }
  }

  file.fail_if_changed(() => {
    Reads.prepare(file)
    var hash = sha256.Sha256.new()
    file.read_with(chunk => hash.add(chunk))
    Content { size: hash.size(), head: read_head(file), sha256: codec.hex(hash.digest()) }
  })
}
