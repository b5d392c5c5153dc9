// The listings of all the cards that have been scanned.
import json { Json }
import ./card { CardFile, Outline }
import ./content { Content, Stamp }
import ./names { Name, is_same_name }
import ./refusal { Refusal }
import ./spans { Spans }

// What a card held when it was scanned. It never changes, so a reused card gets a new one.
pub data Listing { name: Name, files: List<CardFile> }

pub fn Listing.looks_like(self, card: Outline) -> Bool {
  @files.size == card.files.size and @files.all(file => {
    card.files.get(file.path) == Stamp { size: file.content.size, modified: file.modified }
  })
}

pub type Catalog { pub readonly listings: List<Listing> = [], pub spans: Spans = Spans.new() }

pub Catalog is Json { is_saved = true }

pub fn Catalog.new() -> Catalog { Catalog {} }

pub fn Catalog.named(self, name: Str) -> read Listing? {
  @listings.first_where(listing => is_same_name(listing.name, name))
}

// Finds the listing that has exactly these paths and contents.
pub fn Catalog.listing_of(self, files: [CardFile]) -> read Listing? {
  @listings.first_where(listing => {
    listing.files.size == files.size and every at in 0..files.size {
      listing.files[at].path == files[at].path and listing.files[at].content == files[at].content
    }
  })
}

// Finds the file that the editor calls CARD:PATH. The end of the path will do, if only one fits.
pub fn Catalog.find_clip(self, clip: Str) -> Content {
  (name, some(path)) = clip.cut(':') else fail Refusal("write {clip} as CARD:FILE")
  listing = @named(name) else fail Refusal("no card is listed as {name}")
  if listing.files.first_where(file => file.path == path) is some(exact) { return exact.content }
  match listing.files.filter(file => file.path.ends_with("/{path}")) {
    [] => fail Refusal("{name} has no file {path}")
    [only] => only.content
    else => fail Refusal("{name} has several files called {path}, so give its folder too")
  }
}

pub fn Catalog.add(edit self, take listing: Listing) {
  if @named(listing.name) is not none {
    fail Refusal("{listing.name} is already listed with other files, so give this card a new name")
  }

  @listings.push(listing)
}

// This is false only if the saved catalog has been damaged or edited.
pub fn Catalog.lists_every_piece(self) -> Bool {
  listed = Set.of(@listings.flat_map(listing => listing.files.map(file => file.content)))
  @spans.takes.all(pieces => pieces.size > 1 and pieces.all(piece => listed.has(piece)))
}
