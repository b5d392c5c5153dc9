import ./catalog { Listing }
import ./layout { lay_out }
import ./samples { sample_file }

// Every file gets contents of its own.
fn Catalog.scan(edit self, name: Str, paths: [Str], minute: Int = 0) -> List<Finding> {
  @add(Listing { name, files: paths.map(path => sample_file(path, "{name} {path}", minute)) })
  join_newest_card(edit self)
}

fn Catalog.spanned_takes(self) -> List<Text> {
  spanned = lay_out(self).filter(bundle => bundle.kind is :spanned_take)
  spanned.map(bundle => bundle.items.map(item => item.title()).join(" "))
}

test "a take is put together whatever order its cards arrive in" {
  var catalog = Catalog.new()
  for digit in each("123", "132", "213", "231", "312", "321").chars {
    _ = catalog.scan("R{digit}", ["C7_00{digit}.R3D"])
  }

  expect catalog.spanned_takes() == ["R1:C7_001.R3D R2:C7_002.R3D R3:C7_003.R3D"]
}

test "cards that repeat a whole take's names are kept apart" {
  var catalog = Catalog.new()
  for name in ["A", "B"] {
    expect catalog.scan(name, ["GX010001.MP4", "GX020001.MP4"]).size == 1
  }

  expect catalog.spanned_takes()
    == ["A:GX010001.MP4 A:GX020001.MP4", "B:GX010001.MP4 B:GX020001.MP4"]
}

test "a piece that fits two takes joins neither" {
  var catalog = Catalog.new()
  for name in ["A", "B"] { _ = catalog.scan(name, ["GX010001.MP4"]) }
  expect catalog.scan("C", ["GX020001.MP4"]).map(found => found.is_joined) == [false, false]
  expect catalog.scan("D", ["GX010001.MP4"]).map(found => found.is_joined) == [false]
  expect catalog.spanned_takes().is_empty()
}

test "a rival that arrives after the join is reported" {
  var catalog = Catalog.new()
  _ = catalog.scan("A", ["GX010001.MP4"])
  _ = catalog.scan("B", ["GX020001.MP4"])
  expect catalog.scan("C", ["GX010001.MP4"])
    == [Finding { before: "C:GX010001.MP4", after: "B:GX020001.MP4", is_joined: false }]
}

test "a number from another day, or after a gap, joins nothing" {
  var catalog = Catalog.new()
  _ = catalog.scan("A", ["GX010001.MP4"])
  expect catalog.scan("B", ["GX020001.MP4"], minute: 24 * 60).is_empty()
  expect catalog.scan("C", ["GX030001.MP4"]).is_empty()
}

test "a later scan doesn't undo a split" {
  var catalog = Catalog.new()
  _ = catalog.scan("A", ["AA001201.MXF", "AA001202.MXF"])
  catalog.spans.split(catalog.find_clip("A:AA001202.MXF"))
  _ = catalog.scan("B", ["AA001301.MXF"])
  expect catalog.spanned_takes().is_empty()
}

test "a Sony's clips aren't taken for a Canon's pieces" {
  var catalog = Catalog.new()
  expect catalog.scan("A", ["XDROOT/Clip/EP010001.MXF", "XDROOT/Clip/EP010002.MXF"]).is_empty()
}

table TitlePart | text: Str {
  letters       | "EP"
  digits        | "01"
  gap           | "_"
  gopro         | "GX"
  old_gopro     | "GP"
}

type Title = List<TitlePart> where it.size <= 3
type Counter = Int where 1 <= it < 9999

test "clips that only count up in a shared folder are never joined" (title: Title, count: Counter) {
  folder = each("XDROOT/Clip", "PRIVATE/M4ROOT/CLIP", "DCIM/100MEDIA")
  extension = each("MXF", "MP4")
  stem = "{folder}/{title.map(part => part.text).join("")}"
  paths = [count, count + 1].map(number => "{stem}{number.zero_pad(4)}.{extension}")
  var catalog = Catalog.new()
  expect catalog.scan("A", paths.map(path => path[..])).is_empty()
}
