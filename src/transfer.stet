// The only code that writes, moves or removes footage. A copy is written in a folder of partial
// files, and gets its real name only once it has been flushed to the disk and read back.
import io
import ./cameras { file_name }
import ./content { Content }
import ./layout { own_folder, takes_folder }
import ./report { warn }
import ./verified { VerifiedCopy, verify }

pub const partial_folder = "{own_folder}/partial"
pub const aside_folder = "{own_folder}/set-aside"
const chunk_bytes = 1 << 20

// What was read back isn't what was listed.
pub data Mismatch {}

// `aside` is where a file that was in the way has gone.
pub data Delivery { verified: VerifiedCopy, aside: Text? }

fn partial_path(content: Content) -> Text { "{partial_folder}/{content.sha256}" }

// This file says how much of the partial one has been flushed. After a power cut or a failed flush,
// the rest may read back correctly and still not be on the disk.
fn checkpoint_path(content: Content) -> Text { "{partial_path(content)}.flushed" }

// What an interrupted transfer has left on the volume. It goes on from the end of the bytes that
// were `saved`, and reuses the room of all that were `written`.
pub data Progress { saved: Size, written: Int }

pub fn progress_of(volume: io.Folder, content: Content) -> Progress? {
  partial = try volume.stat(partial_path(content))
  written = min(partial.size, content.size)
  Progress { saved: read_checkpoint(volume, content, written), written }
}

fn read_checkpoint(volume: io.Folder, content: Content, written: Int) -> Size {
  note = volume.read(checkpoint_path(content)) catch io.Error { reason: :missing, .. } { return 0 }
  if note.to_int() is some(saved) and 0 <= saved <= written { saved } else { 0 }
}

pub fn deliver(
  source: io.File,
  content: Content,
  volume: io.Folder,
  home: Str,
  checkpoint_bytes: Size = 256 << 20,
) -> Delivery {
  // A file gets its name only after it has been flushed, and has read back as the listed footage.
  claim before put_in_place(_, from, _) {
    write_partial returned _
      and last verify returned read_back
      and read_back.0 == content
      and read_back.1.path == from
  }

  claim if succeeds { put_in_place returned _ }
  claim if succeeds {
    result.verified.shows(content, volume) and result.verified.path == home
  }

  if source.size() != content.size { fail Mismatch {} }
  var start = progress_of(volume, content)?.saved else 0
  loop {
    write_partial(source, content, volume, start, checkpoint_bytes) catch e {
      // Smaller files may still fit.
      if e.reason is :full | :too_large { discard_partial(volume, content) }
      fail e
    }

    (found, written) = verify(volume, partial_path(content))
    if found == content {
      make_folder(volume, folder_of(home))
      aside = put_in_place(volume, written.path, home)
      return Delivery { verified: written.moved_to(home), aside }
    }

    discard_partial(volume, content)
    if start == 0 { fail Mismatch {} }
    start = 0  // The fault may be in the part that was kept.
  }
}

fn write_partial(
  source: io.File,
  content: Content,
  volume: io.Folder,
  start: Size,
  checkpoint_bytes: Size,
) {
  claim if succeeds { last io.File.sync returned _ }
  claim if succeeds {
    after io.File.write_at(_, _, _) returned _ { io.File.sync returned _ }
  }

  make_folder(volume, partial_folder)
  if start == 0 { discard_partial(volume, content) }
  partial = volume.open_to_write(partial_path(content), durable: false)
  partial.resize(start)
  var saved = start
  while content.size - saved > checkpoint_bytes {
    copy_range(source, partial, saved, saved + checkpoint_bytes)
    partial.sync()
    saved += checkpoint_bytes
    volume.save(checkpoint_path(content), "{saved}")
  }

  copy_range(source, partial, saved, content.size)
  partial.sync()
}

fn copy_range(source: io.File, partial: io.File, start: Size, end: Size) {
  for at in start..end by chunk_bytes {
    chunk = source.read_exact(at, min(chunk_bytes, end - at)) else fail source.error(:changed)
    partial.write_at(at, chunk)
  }
}

pub fn discard_partials(volume: io.Folder, contents: [Content]) {
  for content in contents { discard_partial(volume, content) }
  volume.sync(partial_folder)
}

fn discard_partial(volume: io.Folder, content: Content) {
  volume.remove(checkpoint_path(content), durable: false)
  volume.remove(partial_path(content), durable: false)
}

// The card may have been wiped by now, so every folder on the way is made durable first.
pub fn move_home(volume: io.Folder, from: Str, home: Str) -> Text? {
  make_folder(volume, folder_of(home))
  volume.sync_all(with_folders_above(folder_of(home)))
  aside = put_in_place(volume, from, home)
  if folder_of(folder_of(from)) == takes_folder {
    _ = volume.remove_folder_if_empty(folder_of(from))
  }

  aside
}

// Returns where a file that was in the way has gone.
fn put_in_place(volume: io.Folder, from: Str, home: Str) -> Text? {
  require from.starts_with("{own_folder}/")
  require home.starts_with("{own_folder}/") and not home.starts_with("{partial_folder}/")

  aside = if volume.exists(home) { set_aside(volume, home) } else { none }
  volume.rename_new(from, home)
  aside
}

// A file that's in the way is damaged or has been edited. It may still be of use, so it's kept.
fn set_aside(volume: io.Folder, path: Str) -> Text {
  volume.make_folders(aside_folder)
  var number = 1
  while volume.exists("{aside_folder}/{number}_{file_name(path)}") { number += 1 }
  aside = "{aside_folder}/{number}_{file_name(path)}"
  prove aside.bytes[own_folder.size + 1] == 's'  // So it isn't among the partial files.
  volume.rename_new(path, aside)
  warn("{volume.name_of(path)} failed its check, and is now {volume.name_of(aside)}")
  aside
}

// `make_folders` would flush the disk each time.
fn make_folder(volume: io.Folder, folder: Str) {
  if not volume.exists(folder) { volume.make_folders(folder) }
}

fn folder_of(path: Str) -> Str { path.cut_last('/').0 }

pub fn with_folders_above(path: Str) -> List<Text> {
  var paths: List<Text> = ["", path]
  for at, byte in path.bytes {
    if byte == '/' { paths.push(path[..at]) }
  }

  paths
}
