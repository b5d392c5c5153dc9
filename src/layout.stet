// Where each file belongs on a volume. Each folder's name ends with a fingerprint of all that goes
// in it, so a repeated name can't send two different files to one place.
import ./cameras { file_name, is_footage, split_name }
import ./catalog { Catalog, Listing }
import ./content { Content, digest_of }

// The program changes nothing on a volume outside this folder, apart from writing its label.
pub const own_folder = "cardclear"
pub const takes_folder = "{own_folder}/takes"

// A file to be kept. `card` and `path` say where it was first seen, and `home` where it belongs.
// `card_home` is its place in its card's folder, which is its home unless it's a piece of a take.
pub data Item { card: Text, path: Text, content: Content, home: Text, card_home: Text }

pub fn Item.title(self) -> Text { "{@card}:{@path}" }

pub type BundleKind =
  | spanned_take  // Its pieces have a folder of their own.
  | clip          // It's kept once, however many cards have it.
  | sidecar       // Any other file. Each card keeps its own, since editing software looks for them.

// Files that have to be on the same volume.
pub data Bundle { kind: BundleKind, items: List<Item> }

pub fn Bundle.size(self) -> Int { @items.sum(item => item.content.size) }

pub fn Bundle.contents(self) -> List<Content> { @items.map(item => item.content) }

pub fn lay_out(catalog: Catalog) -> List<Bundle> {
  spanned = Set.of(catalog.spans.takes.flat_map(pieces => pieces))
  var bundles = List<Bundle>(), footage = Map<Content, Item>()
  for listing in catalog.listings {
    folder = card_folder(listing)
    for file in listing.files {
      content = file.content
      home = "{folder}/{file.path}"
      item = Item { card: copy listing.name, path: file.path, content, home, card_home: home }
      is_clip = spanned.has(content) or (content.size > 0 and is_footage(file.path))
      first_card = footage.get(content)?.card
      if is_clip and first_card is none {
        footage[content] = item
        if not spanned.has(content) { bundles.push(Bundle { kind: :clip, items: [item] }) }
      } else if not is_clip or content.size == 0 or first_card == item.card {
        // That takes in a clip that its own card repeats, such as a silent track or a black frame.
        bundles.push(Bundle { kind: :sidecar, items: [item] })
      }
    }
  }

  for pieces in catalog.spans.takes {
    bundles.push(
      gather(pieces.map(piece => footage.get(piece) else panic("every piece is listed")))
    )
  }

  bundles
}

fn card_folder(listing: Listing) -> Text {
  files = listing.files.map(file => "{file.content.sha256} {file.path}")
  "{own_folder}/cards/{listing.name}-{fingerprint(files)}"
}

// Some software finds a take's pieces by the camera's names, so those are kept if they sort right.
fn gather(take items: List<Item>) -> Bundle {
  // Every piece is there, in the take's order, and has its home in the take's folder.
  claim result.items.size == (old items).size
  claim every at in 0..result.items.size { result.items[at].content == (old items)[at].content }
  claim every item in result.items { item.home.starts_with("{take_folder(old items)}/") }

  folder = take_folder(items)
  keeps_names = every at in 1..items.size {
    sorts_before(file_name(items[at - 1].path), file_name(items[at].path))
  }

  digits = max("{items.size}".size, 2)
  for at, edit item in items {
    prefix = if keeps_names { "" } else { "{(at + 1).zero_pad(digits)}_{item.card}_" }
    item.home = "{folder}/{prefix}{file_name(item.path)}"
  }

  Bundle { kind: :spanned_take, items }
}

fn take_folder(items: [Item]) -> Text {
  mark = fingerprint(items.map(item => item.content.sha256))
  "{takes_folder}/{items[0].card}-{split_name(items[0].path).0}-{mark}"
}

// File browsers differ on whether case counts.
fn sorts_before(first: Str, second: Str) -> Bool {
  first.size == second.size and first < second and first.lower_ascii() < second.lower_ascii()
}

fn fingerprint(lines: [Text]) -> Text { digest_of(lines.join("\n"))[..8] }
