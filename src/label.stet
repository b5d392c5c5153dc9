// Tells which volume a folder is, by a label that's written in it. A mount point can't tell, since
// it may be left behind when its drive is unplugged, or be given to another drive or to a card.
import io
import uuid
import ./cameras { is_camera_folder }
import ./catalog { Listing }
import ./refusal { Refusal }

const label_file = ".cardclear-volume"

pub fn read_label(folder: io.Folder) -> Text? {
  label = folder.read_text(label_file) catch io.Error { reason: :missing, .. } { return none }
  label.trim()
}

// Returns the volume's id, after giving it one if it has none.
pub fn give_label(folder: io.Folder, listings: [Listing], is_not_a_card: Bool) -> Text {
  if read_label(folder) is some(id) {
    folder.sync()  // The run that wrote it may have been stopped before this.
    return id
  }

  if not is_not_a_card and looks_like_card(folder, listings) {
    fail Refusal("{folder.name} looks like a card. If it's a drive, add --not-a-card")
  }

  id = "{uuid.v4(Random.bytes(16))}"
  folder.save_new(label_file, "{id}\n")
  id
}

fn looks_like_card(folder: io.Folder, listings: [Listing]) -> Bool {
  names = folder.list_names()
  names.any(name => is_camera_folder(name))
    or listings.any(listing => listing.files.all(file => names.has(file.path.cut('/').0)))
}
