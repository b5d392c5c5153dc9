// The names that the editor gives to cards, volumes and disks.
import unicode

// A card's name goes into the names of folders, so it has to suit exFAT and NTFS drives.
pub type Name = Text
  where is_name(it), "can't be blank, start with a dot, or have any of / \\ : * ? \" < > |"

fn is_name(text: Str) -> Bool {
  not text.is_blank()
    and not text.starts_with(".")
    and text.bytes.all(byte => byte >= ' ' and not `/\:*?"<>|`.has(byte))
}

// "LaCie" and "lacie " are one disk, and mustn't be counted as two.
pub fn is_same_name(first: Str, second: Str) -> Bool {
  unicode.name_key(first) == unicode.name_key(second)
}

test is_name {
  "A001"       => true
  "Ọ̀ṣun day 2" => true
  " "          => false
  ".."         => false
  "a/b"        => false
  "a:b"        => false
  "a\nb"       => false
}
