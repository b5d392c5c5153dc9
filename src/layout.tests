import ./samples { sample_content, sample_file }

fn without_fingerprint(home: Str) -> Text {
  (before, after) = home.cut_last('-')
  "{before}{(after else "")[8..]}"
}

test "a clip is kept once, and each card keeps its own sidecars" {
  var catalog = Catalog.new()
  both = [sample_file("C1.MP4", "market"), sample_file("INDEX.XML", "index")]
  catalog.add(Listing { name: "A", files: both })
  catalog.add(Listing { name: "B", files: [both[0], sample_file("C2.MP4", "palace"), both[1]] })
  expect lay_out(catalog).map(bundle => without_fingerprint(bundle.items[0].home)) == [
    "cardclear/cards/A/C1.MP4",
    "cardclear/cards/A/INDEX.XML",
    "cardclear/cards/B/C2.MP4",
    "cardclear/cards/B/INDEX.XML",
  ]
}

// Lays out a take that has one piece on each card.
fn take_named(names: [Str]) -> Bundle {
  var catalog = Catalog.new()
  for at, name in names {
    catalog.add(Listing { name: "A{at}", files: [sample_file("CLIP/{name}", "{at}")] })
    if at > 0 {
      catalog.spans.join(sample_content("{at - 1}"), sample_content("{at}"))
    }
  }

  bundles = lay_out(catalog)
  expect bundles.size == 1
  bundles[0]
}

test "pieces are numbered only if the camera's names are out of order" {
  expect take_named(["X_001.R3D", "X_002.R3D"]).items.map(item => without_fingerprint(item.home))
    == ["cardclear/takes/A0-X_001/X_001.R3D", "cardclear/takes/A0-X_001/X_002.R3D"]
  expect take_named(["C1.MP4", "C1.MP4"]).items.map(item => file_name(item.home))
    == ["01_A0_C1.MP4", "02_A1_C1.MP4"]
}

table PieceName | text: Str {
  one           | "C1.MP4"
  lower         | "c1.mp4"
  two           | "C2.MP4"
  ten           | "C10.MP4"
  odd           | "C3.XYZ"
}

type PieceNames = List<PieceName> where it.size >= 2

test "a take's pieces share a folder, and their names sort in order" (names: PieceNames) {
  items = take_named(names.map(name => name.text)).items
  expect items.map(item => item.content) == List.filled_by(names.size, at => sample_content("{at}"))
  for at in 1..items.size {
    (before, after) = (items[at - 1].home, items[at].home)
    expect before.cut_last('/').0 == after.cut_last('/').0
    expect before < after and before.lower_ascii() < after.lower_ascii()
  }
}

test "a take of over 99 pieces still sorts in order" {
  expect take_named(List.filled(120, "C1.MP4"[..])).items.map(item => item.home).is_sorted()
}

table Footage | text: Str {
  empty       | ""
  silence     | "silence"
  market      | "market"
  palace      | "palace"
}

type Few<T> = List<T> where it.size <= 4

test "each file has a place of its own, unless an earlier card has its footage" (
  cards: Few<Few<(PieceName, Footage)>>,
  joins: Few<(Footage, Footage)>,
) {
  var catalog = Catalog.new(), listed = Set<Content>()
  for at, card in cards {
    files = List.filled_by(card.size, n => sample_file("{n}/{card[n].0.text}", card[n].1.text))
    catalog.add(Listing { name: "A{at}", files })
    listed.extend(files.map(file => file.content))
  }

  for (first, second) in joins {
    (before, after) = (sample_content(first.text), sample_content(second.text))
    if listed.has(before) and listed.has(after) {
      catalog.spans.join(before, after) catch _ {}
    }
  }

  items = lay_out(catalog).flat_map(bundle => bundle.items)
  expect Set.of(items.map(item => item.home)).size == items.size
  var earlier = Set<Content>()
  for listing in catalog.listings {
    for file in listing.files {
      expect items.any(item => item.card == listing.name and item.path == file.path)
        or (file.content.size > 0 and earlier.has(file.content))
    }

    earlier.extend(listing.files.map(file => file.content))
  }
}
