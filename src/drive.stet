// A connected volume, and the copies that have been verified on it during this run. Nothing is
// remembered from earlier runs, so there's no record to disagree with the drive after a power cut.
import io
import system { Disk }
import ./content { Content, head_bytes, read_head }
import ./layout { Item, own_folder }
import ./register { Volume }
import ./report { warn }
import ./transfer { aside_folder, deliver, partial_folder, with_folders_above }
import ./verified { VerifiedCopy, verify }

pub type Drive {
  pub readonly volume: Volume,
  pub readonly folder: io.Folder,
  pub readonly device: Int,
  copies: Map<Content, List<VerifiedCopy>> = Map(),
}
  // A copy counts only for the footage that was read from it, and only on the volume that has it.
  claim every content, copies in @copies {
    every found in copies { found.shows(content, @folder) }
  }

pub fn Drive.new(volume: Volume, take folder: io.Folder) -> Drive {
  top = folder.stat() else fail folder.error("", :missing)
  Drive { volume, folder, device: top.device }
}

pub fn Drive.free_bytes(self) -> Int {
  match Disk.free_space(@folder.handle) {
    :ok(bytes) => bytes
    :failed(reason) => fail @folder.error("", reason)
  }
}

pub fn Drive.holds(self, content: Content) -> Bool {
  claim result
    == (@copies.get(content) is some(copies)
      and any found in copies { found.shows(content, @folder) })

  @copies.get(content) is some(copies) and not copies.is_empty()
}

pub fn Drive.paths_of(self, content: Content) -> List<Text> {
  copies = @copies.get(content) else return []
  copies.map(found => found.path)
}

// Finds and verifies the copies of these contents, whatever they're called and whoever made them.
pub fn Drive.survey(edit self, wanted: [Content], passed_over: Set<Text>) {
  sizes = Set.of(wanted.map(content => Int(content.size)))
  heads = Set.of(wanted.map(content => content.head))
  entries = @folder.walk(enter: may_hold_copies, on_failure: (_, e) => warn(e.unquoted()))
  for entry in entries {
    // Another disk may be mounted somewhere below this one.
    is_own_file = entry.stat.kind is :file and entry.stat.device == @device
    if not is_own_file or not sizes.has(entry.stat.size) or passed_over.has(entry.name) { continue }
    {
      if entry.stat.size <= head_bytes or heads.has(read_head(@folder.open(entry.name))) {
        (content, found) = verify(@folder, entry.name)
        if heads.has(content.head) { @remember(content, found) }
      }
    } catch e {
      warn(e.unquoted())
    }
  }
}

// A file in the trash is no copy, and systems keep their trash in hidden folders. But a card's own
// hidden folders are copied like any others.
fn may_hold_copies(folder: Str) -> Bool {
  if folder == partial_folder { return false }
  folder.starts_with("{own_folder}/")
    or not folder.split('/').any(name => name.get(0) is some('.' | '$' | '#' | '@'))
}

pub fn Drive.receive(edit self, source: io.File, item: Item) {
  displaced = @forget_file(item.home)
  delivery = deliver(source, item.content, @folder, item.home)
  @follow(displaced, delivery.aside)
  @remember(item.content, delivery.verified)
}

// Returns false if there's no longer a verified copy to move.
pub fn Drive.move_home(edit self, planned: Str, item: Item) -> Bool {
  // An earlier step may have found this copy in its way.
  paths = @paths_of(item.content)
  from = paths.first_where(path => path == planned)
    else paths.first_where(path => path.starts_with("{aside_folder}/"))
    else return false

  displaced = @forget_file(item.home)
  @follow(displaced, transfer.move_home(@folder, from, item.home))
  edit copies = @copies.get(item.content) else panic("its copy was just found")
  for edit found in copies {
    if found.path == from { found = found.moved_to(item.home) }
  }

  true
}

// What's in the way may be a good copy of other footage. It's forgotten before its name is reused,
// so that the new file can't pass for it, whatever fails.
fn Drive.forget_file(edit self, path: Str) -> (Content, VerifiedCopy)? {
  if not @folder.exists(path) { return none }
  displaced = try @copies
    .filter_map(
      (content, copies) => (copy content, copy try copies.first_where(found => found.path == path))
    )
    .first()
  @forget(displaced.0, path)
  displaced
}

fn Drive.follow(edit self, displaced: (Content, VerifiedCopy)?, aside: Text?) {
  proved require if displaced is some((content, found)) { found.shows(content, @folder) }

  if displaced is some((content, found)) and aside is some(path) {
    @remember(content, found.moved_to(path))
  }
}

fn Drive.remember(edit self, content: Content, take found: VerifiedCopy) {
  proved require found.shows(content, @folder)

  @copies.get_or_insert(content, []).push(found)
}

pub fn Drive.forget(edit self, content: Content, path: Str) {
  edit copies = @copies.get(content) else return
  copies.retain(found => found.path != path)
}

// Forgets the copies of these contents that have changed or gone since they were read. The others
// are flushed to the disk, since one that another program has just made may still be in memory.
pub fn Drive.confirm(edit self, contents: [Content]) {
  paths =
    contents.flat_map(content => @paths_of(content)).flat_map(path => with_folders_above(path))
  @folder.sync_all(Set.of(paths).keys()) catch e {
    warn(e.unquoted())
    @copies = Map()
  }

  for content in contents {
    for path in @changed_paths(content) { @forget(content, path) }
  }
}

fn Drive.changed_paths(self, content: Content) -> List<Text> {
  copies = @copies.get(content) else return []
  copies.filter(found => not is_unchanged(@folder, found)).map(found => found.path)
}

fn is_unchanged(folder: io.Folder, found: VerifiedCopy) -> Bool {
  found.is_unchanged(folder) catch e {
    warn(e.unquoted())
    false
  }
}
