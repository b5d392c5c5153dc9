// What's known of the files that cameras write.

const footage_extensions: List<Text> = [
  "ari", "arw", "arx", "avi", "braw", "cr2", "cr3", "crm", "dng", "insv", "jpg", "m2ts", "mkv",
  "mov", "mp4", "mts", "mxf", "nef", "nev", "r3d", "wav",
]

const camera_folders: List<Text> = [
  "dcim", "private", "avchd", "xdroot", "m4root", "bpav", "contents",
]

pub fn is_camera_folder(name: Str) -> Bool {
  camera_folders.has(name.lower_ascii()) or name.ends_with(".RDM")
}

// Whether a folder with these names in it is very likely the top of a card. Cameras write PRIVATE
// and CONTENTS in capitals, and people don't. Some put their clips at the top, with one folder.
pub fn is_card_top(names: [Text]) -> Bool {
  shown = names.filter(name => not name.starts_with("."))
  clips = shown.count(name => is_footage(name))
  (clips > 0 and shown.size - clips <= 1) or shown.any(name => match name.lower_ascii() {
    "private" | "contents" => name == name.upper_ascii()
    else => is_camera_folder(name) or split_name(name).1 == "braw"
  })
}

pub fn file_name(path: Str) -> Str { path.cut_last('/').1 else path }

// Returns a file's name without its extension, and the extension in lower case.
pub fn split_name(path: Str) -> (Str, Text) {
  (stem, extension) = file_name(path).cut_last('.')
  (stem, (extension else "").lower_ascii())
}

// A Mac leaves a hidden file such as ._C0001.MP4 beside a clip.
pub fn is_footage(path: Str) -> Bool {
  footage_extensions.has(split_name(path).1) and not file_name(path).starts_with(".")
}

pub fn is_avchd(path: Str) -> Bool { split_name(path).1 is "mts" | "m2ts" }

// What a file's name says of its place in a take. The first piece is 1.
pub data PieceNumber { series: Text, piece: Int }

pub fn PieceNumber.follows(self, before: PieceNumber) -> Bool {
  @piece == before.piece + 1 and @series == before.series
}

pub fn piece_number(path: Str) -> PieceNumber? {
  (stem, extension) = split_name(path)
  if not is_footage(path) or not stem.is_ascii() { return none }
  match extension {
    "r3d" => red_number(stem)
    "mp4" => gopro_number(stem)
    "mxf" => canon_number(stem, path)
    else => none
  }
}

// A001_C002_0107AB_001, A001_C002_0107AB_002
fn red_number(stem: Str) -> PieceNumber? {
  (clip, some(digits)) = stem.cut_last('_') else return none
  if digits.size != 3 { return none }
  PieceNumber { series: "RED {clip}", piece: try number_in(digits) }
}

// GX010123, GX020123. Older cameras write GOPR0123, GP010123.
fn gopro_number(stem: Str) -> PieceNumber? {
  if stem.size != 8 { return none }
  clip = try number_in(stem[4..])
  if stem.starts_with("GOPR") { return PieceNumber { series: "GoPro GP {clip}", piece: 1 } }
  series = "GoPro {stem[..2]} {clip}"
  chapter = try number_in(stem[2..4])
  match stem[..2] {
    "GH" | "GX" => PieceNumber { series, piece: chapter }
    "GP" => PieceNumber { series, piece: chapter + 1 }
    else => none
  }
}

// AA0012/AA001201, AA0012/AA001202. Other cameras' clips can have such names, but share a folder.
fn canon_number(stem: Str, path: Str) -> PieceNumber? {
  if stem.size != 8 or not stem[..2].bytes.all(byte => byte.is_letter()) { return none }
  if path.cut_last('/') is (folder, some(_)) and file_name(folder) != stem[..6] { return none }
  clip = try number_in(stem[2..6])
  PieceNumber { series: "Canon {stem[..2]} {clip}", piece: try number_in(stem[6..]) }
}

fn number_in(digits: Str) -> Int? { Int(try digits.parse_digits(10)) }
