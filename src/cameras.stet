// What's known of the files that cameras write.

const footage_extensions: List<Text> = [
  "ari", "arw", "arx", "avi", "braw", "cr2", "cr3", "crm", "dng", "insv", "jpg", "m2ts", "mkv",
  "mov", "mp4", "mts", "mxf", "nef", "nev", "r3d", "wav",
]

pub fn file_name(path: Str) -> Str { path.cut_last('/').1 else path }

// Returns a file's name without its extension, and the extension in lower case.
pub fn split_name(path: Str) -> (Str, Text) {
  (stem, extension) = file_name(path).cut_last('.')
  (stem, (extension else "").lower_ascii())
}

pub fn is_footage(path: Str) -> Bool { footage_extensions.has(split_name(path).1) }
