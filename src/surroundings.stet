// Tells whether a folder is on a card, by the folders above it. It never opens a file there.
import io
import settings
import ./cameras { is_card_top }
import ./catalog { Listing }
import ./label { label_file }
import ./refusal { Refusal }

// A verdict on part of a card would pass for one on all of it.
// `own_folders` are the project's and the drives'. A real card shares a file system with neither.
pub fn refuse_part_of_card(
  folder: Path,
  listings: [Listing],
  own_folders: [Path],
  is_vouched_for: Bool,
) {
  if is_vouched_for { return }

  is_stand_in = own_folders.any(own => device_of(nearest_existing(own)) == device_of(folder))
  top = highest_above(folder, above => not is_stand_in or holds_card(above, listings))
  if top is some(whole) {
    fail Refusal(
      "{folder} looks like part of a card. Give its top folder, {whole}. "
        + "If it really is all of one, add --whole-card"
    )
  }
}

// Names the card that this folder seems to be inside.
pub fn card_above(folder: Path, listings: [Listing]) -> Text? {
  highest_above(folder, above => holds_card(above, listings))
}

// A registered volume is known not to be a card, so the project may be kept on one.
pub fn refuse_project_on_card(project: Path, listings: [Listing]) {
  folder = nearest_existing(project)
  card = if is_unregistered_card(folder, listings) {
    io.real_path(folder)
  } else {
    highest_above(folder, above => is_unregistered_card(above, listings)) else return
  }

  fail Refusal(
    "the project's folder, {project}, is in {card}, which looks like a card. "
      + "Set CARDCLEAR_PROJECT to another, or if that's a drive, register it with --not-a-card"
  )
}

fn is_unregistered_card(folder: Path, listings: [Listing]) -> Bool {
  holds_card(folder, listings) and not io.exists("{folder}/{label_file}")
}

// Names the highest folder above this one, on the same file system, that passes the test.
fn highest_above<E>(folder: Path, passes: fn(Path) -> Bool fails E) -> Text? {
  device = device_of(folder)
  var highest: Text? = none, below = folder
  loop {
    above: Path = "{below}/.."
    if device_of(above) != device or io.is_same_file(above, below) { return highest }
    if passes(above) { highest = io.real_path(above) }
    below = above
  }
}

fn device_of(path: Path) -> Int { (io.stat(path) else fail io.error(path, :missing)).device }

// The project's folder isn't made until something is saved in it.
fn nearest_existing(path: Path) -> Path {
  var nearest = path
  while not io.exists(nearest) { nearest = nearest.parent() else return "." }
  nearest
}

fn holds_card(folder: Path, listings: [Listing]) -> Bool {
  // A home folder isn't a card, whatever has been dragged into it, and nor is one above it.
  if io.is_within(settings.path("HOME") else "/", folder) { return false }

  // A card's folders are open to whoever has it, so one that's closed is the system's.
  names = io.list_names(folder) catch io.Error { reason: :denied, .. } { return false }
  is_card_top(names) or listings.any(listing => has_files_of(folder, listing))
}

fn has_files_of(folder: Path, listing: Listing) -> Bool {
  listing.files.all(file => {
    path = folder.inside(file.path) else return false
    stat = io.stat(path) catch io.Error { reason: :denied, .. } { none }
    stat?.size == file.content.size
  })
}
