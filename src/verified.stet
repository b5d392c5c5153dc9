// The evidence that a file on a volume holds some footage. Only `verify` makes it, by reading the
// whole file. It can't be saved or loaded, so it's always from this run.
import io
import ./content { Content, Stamp, read_content }

pub type VerifiedCopy {
  pub readonly path: Text,
  stamp: Stamp,  // from just before the file was read
  pub readonly content: ProofOnly<Content>,
  pub readonly volume: ProofOnly<Text>,  // the name of the folder that it was read in
}

pub spec fn VerifiedCopy.shows(self, content: Content, volume: io.Folder) -> Bool {
  @content == content and @volume == volume.name
}

pub fn verify(volume: io.Folder, path: Str) -> (Content, VerifiedCopy) {
  claim if succeeds { result.1.shows(result.0, volume) and result.1.path == path }

  // The footage is what was read from that file, whatever the file is called.
  claim if succeeds {
    any io.Folder.open(folder, opened) returned file {
      folder.name == volume.name and opened == path and any read_content(source) returned found {
        source.name == file.name and found == result.0
      }
    }
  }

  file = volume.open(path)
  stamp = Stamp.of(file.stat())
  content = read_content(file)
  (
    content,
    VerifiedCopy { path, stamp, content: proof_only(content), volume: proof_only(volume.name) },
  )
}

// Follows the file to its new name on the same volume.
pub fn VerifiedCopy.moved_to(self, path: Str) -> VerifiedCopy {
  claim result.path == path and result.content == @content and result.volume == @volume

  VerifiedCopy { ..self, path }
}

pub fn VerifiedCopy.is_unchanged(self, volume: io.Folder) -> Bool {
  volume.stat(@path) is some(now) and Stamp.of(now) == @stamp
}
