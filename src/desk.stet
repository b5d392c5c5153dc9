// The cards and drives that a command was given.
import io
import ./card { Card }
import ./catalog { Catalog, Listing }
import ./content { Content }
import ./drive { Drive }
import ./label { read_label }
import ./layout { Bundle, lay_out, own_folder }
import ./names { Name, is_same_name }
import ./project { load_catalog, load_register }
import ./refusal { Refusal }
import ./register { clone_advice }
import ./surroundings { refuse_part_of_card }

pub data Selection {
  project: Path,
  cards: List<Path>,
  listed: List<Name>,
  drives: List<Path>,
  trusts_register: Bool,
  are_cards_whole: Bool,
}

// `absent` has the cards that were chosen by their listings, and aren't in a reader.
pub data Desk {
  catalog: Catalog,
  bundles: List<Bundle>,
  cards: List<Card>,
  absent: List<Listing>,
  drives: List<Drive>,
}

pub fn Desk.open(selection: Selection, open_drive: fn(Path) -> io.Folder fails io.Error) -> Desk {
  // No two drives take their disk from one entry in the register, which can be right for only one.
  claim if succeeds { are_distinct(result.drives) }

  refuse_overlaps(selection)
  catalog = load_catalog(selection.project)
  register = load_register(selection.project)
  absent = absent_listings(selection, catalog)
  var cards = List<Card>(), drives = List<Drive>()
  own_folders = selection.drives + [selection.project]
  for path in selection.cards {
    refuse_part_of_card(path, catalog.listings, own_folders, selection.are_cards_whole)
    cards.push(Card.open(path))
  }

  for path in selection.drives {
    invariant are_distinct(drives)

    folder = open_drive(path)
    id = read_label(folder)
      else fail Refusal("{path} isn't a registered volume. Is its drive plugged in?")
    volume = register.find(id) else fail Refusal("{path} isn't in this project's register")
    if drives.first_where(other => other.volume.id == volume.id) is some(twin) {
      fail Refusal(
        "{twin.folder.name} and {path} are both labeled as volume {volume.name}. {clone_advice}"
      )
    }

    drive = Drive(volume, folder)
    refuse_mount_inside(drive)
    drives.push(drive)
  }

  if not selection.trusts_register { refuse_shared_devices(cards, drives) }
  Desk { catalog, bundles: lay_out(catalog), cards, absent, drives }
}

spec fn are_distinct(drives: [Drive]) -> Bool {
  every at in 0..drives.size {
    every earlier in 0..at { drives[earlier].volume.id != drives[at].volume.id }
  }
}

// Finds and verifies the copies of these contents. Other footage's homes are passed over, so that
// checking a card doesn't mean opening every frame that has been shot.
pub fn Desk.survey(edit self, wanted: [Content]) {
  contents = Set.of(wanted)
  var other_homes = Set<Text>()
  for bundle in @bundles {
    for item in bundle.items {
      if not contents.has(item.content) { other_homes.add(item.home) }
    }
  }

  for edit drive in @drives { drive.survey(wanted, other_homes) }
}

fn absent_listings(selection: Selection, catalog: Catalog) -> List<Listing> {
  if selection.cards.is_empty() and selection.listed.is_empty() {
    if catalog.listings.is_empty() { fail Refusal("no card has been scanned yet") }
    return catalog.listings
  }

  var listings = List<Listing>()
  for name in selection.listed {
    listings.push(catalog.named(name) else fail Refusal("no card is listed as {name}"))
  }

  listings
}

fn refuse_overlaps(selection: Selection) {
  folders = selection.cards + selection.drives
  for at, drive in selection.drives {
    for other in folders[..selection.cards.size + at] {
      if io.is_within(drive, other) or io.is_within(other, drive) {
        fail Refusal(
          "{drive} and {other} overlap. A drive has to be apart from the cards and the other drives"
        )
      }
    }
  }
}

// New copies would go to a disk that the register knows nothing of. A mount lower down can't take
// any, since a file can't be renamed from one file system to another.
fn refuse_mount_inside(drive: Drive) {
  if drive.folder.stat(own_folder) is some(inside) and inside.device != drive.device {
    fail Refusal(
      "{drive.folder.name_of(own_folder)} is on another file system than volume {drive.volume.name}"
    )
  }
}

// The system can't say that two volumes are on different disks, but it can say that they're not.
fn refuse_shared_devices(cards: [Card], drives: [Drive]) {
  for at, drive in drives {
    if cards.first_where(card => card.device == drive.device) is some(card) {
      fail shared_device(drive, "the card in {card.location()}")
    }

    for other in drives[..at] {
      if other.device == drive.device and not is_same_name(other.volume.disk, drive.volume.disk) {
        fail shared_device(drive, "volume {other.volume.name}")
      }
    }
  }
}

fn shared_device(drive: Drive, other: Str) -> Refusal {
  Refusal(
    "volume {drive.volume.name} is on the same file system as {other}. "
      + "If they really are on different disks, add --trust-register"
  )
}
