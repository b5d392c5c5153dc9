// Tells which volume a folder is, by a label that's written in it. A mount point can't tell, since
// it may be left behind when its drive is unplugged, or be given to another drive or to a card.
import io
import uuid
import ./cameras { is_camera_folder, is_footage }
import ./catalog { Listing }
import ./refusal { Refusal }
import ./surroundings { card_above }

pub const label_file = ".cardclear-volume"

pub fn read_label(folder: io.Folder) -> Text? {
  label = folder.read_text(label_file) catch io.Error { reason: :missing, .. } { return none }
  label.trim()
}

// Returns the volume's id, after giving it one if it has none.
pub fn give_label(path: Path, listings: [Listing], is_not_a_card: Bool) -> Text {
  // Only the editor's word gets a label into a folder that looks like a card or a part of one.
  claim before io.Folder.save_new(_, name, _, _, _) {
    name == label_file and (is_not_a_card or looks_like_card(path, listings) returned false)
  }

  // Nor does one go beside anything that the editor can see, whichever camera may have written it.
  claim before io.Folder.save_new(_, _, _, _, _) {
    is_not_a_card or any io.list_names(listed) returned names {
      identical(listed, path) and every name in names { name.starts_with(".") }
    }
  }

  claim never uses files except [
    files.read,
    io.Folder.open_to_edit,
    io.Folder.sync,
    io.Folder.save_new,
  ]

  folder = io.Folder.open_to_edit(path)
  if read_label(folder) is some(id) {
    folder.sync()  // The run that wrote it may have been stopped before this.
    return id
  }

  if not is_not_a_card and looks_like_card(path, listings) {
    fail Refusal(
      "{folder.name} looks like a card, or a folder on one. If it's a drive, add --not-a-card"
    )
  }

  if not is_not_a_card and io.list_names(path).any(name => not name.starts_with(".")) {
    fail Refusal(
      "{folder.name} isn't empty, so it may be a card. If it's a drive, add --not-a-card"
    )
  }

  id = "{uuid.v4(Random.bytes(16))}"
  folder.save_new(label_file, "{id}\n")
  id
}

// It takes less to suspect the folder itself than one above it, since a drive is labeled only once.
fn looks_like_card(folder: Path, listings: [Listing]) -> Bool {
  names = io.list_names(folder)
  names.any(name => is_camera_folder(name) or is_footage(name))
    or listings.any(listing => listing.files.all(file => names.has(file.path.cut('/').0)))
    or card_above(folder, listings) is not none
}
