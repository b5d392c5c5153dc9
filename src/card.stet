// Reads cards. Nothing here can change one.
import io
import system { FileTime }
import ./cameras { is_avchd }
import ./content { Content, Stamp, read_content, read_head }
import ./stream_clock { StreamClock, read_clock }

// `path` starts at the top of the card.
pub data CardFile { path: Text, modified: FileTime, content: Content, clock: StreamClock? = none }

// Something on a card that can't be copied, or a part of it that couldn't be seen.
pub data Obstacle { path: Text, reason: Text }

fn Obstacle.of(path: Str, failure: io.Error) -> Obstacle {
  Obstacle {
    path,
    reason: if failure.reason is :link { "it's a link" } else { "{failure.reason}" },
  }
}

// What's on a card, going by its folders alone.
pub data Outline { files: Map<Text, Stamp> = Map(), obstacles: List<Obstacle> = [] }

// What's on a card, with every byte read. The files are sorted by path.
pub data Reading { files: List<CardFile>, obstacles: List<Obstacle> = [] }

// A card in a reader. Its folder is private, and is open only to read.
pub type Card { folder: io.Folder, pub readonly device: Int }

pub fn Card.open(path: Path) -> Card {
  folder = io.Folder.open_to_read(path)
  top = folder.stat() else fail io.error(path, :missing)
  Card { folder, device: top.device }
}

pub fn Card.location(self) -> Str { @folder.name }

pub fn Card.name_of(self, path: Str) -> Text { @folder.name_of(path) }

pub fn Card.open_file(self, path: Str) -> io.File { @folder.open(path) }

// A file that can't be read isn't known to differ, so the rest of its card can still be copied.
pub fn Card.starts_otherwise(self, listed: CardFile) -> Bool {
  head = read_head(@open_file(listed.path)) catch _ { return false }
  head != listed.content.head
}

// This doesn't use `walk`, which passes over a name that a damaged card lists and then can't find.
pub fn Card.outline(self) -> Outline {
  var outline = Outline {}, pending: List<Text> = [""]
  while pending.pop() is some(path) {
    {
      stat = @folder.stat(path) else fail @folder.error(path, :missing)
      match stat.kind {
        :file => outline.files[path] = Stamp.of(stat)
        :folder => for name in reverse @folder.list_names(path) {
          pending.push(if path.is_empty() { name } else { "{path}/{name}" })
        }
        :link => fail @folder.error(path, :link)
        else => fail @folder.error(path, :not_file)
      }
    } catch e {
      outline.obstacles.push(Obstacle.of(path, e))
    }
  }

  outline
}

pub fn Card.read(self) -> Reading {
  before = @outline()
  var reading = Reading { files: [], obstacles: before.obstacles }
  for path, stamp in before.files {
    file = @read_file(path, stamp.modified) catch e {
      reading.obstacles.push(Obstacle.of(path, e))
      continue
    }

    reading.files.push(file)
  }

  if @outline() != before {
    reading.obstacles.push(Obstacle { path: "", reason: "it changed while it was being read" })
  }

  reading.files.sort_by(file => file.path[..])
  reading
}

fn Card.read_file(self, path: Str, modified: FileTime) -> CardFile {
  claim if succeeds {
    any io.Folder.open(_, opened) returned file {
      opened == path and any read_content(source) returned found {
        source.name == file.name and found == result.content
      }
    }
  }

  file = @open_file(path)
  clock = if is_avchd(path) { read_clock(file) } else { none }
  CardFile { path, modified, content: read_content(file), clock }
}
