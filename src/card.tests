import file_details
import system { FakeDisk }
import ./reads { FromAnywhere, Reads }

with Fs, Disk, FileInfo, FileControl = FakeDisk.new(), Reads = FromAnywhere {}

test "every file is read, even a hidden or an empty one" {
  Fs.files["card/CLIP/C0001.MP4"] = "abc".bytes
  Fs.files["card/.index"] = []
  reading = Card.open("card").read()
  expect reading.obstacles.is_empty()
  expect reading.files.map(file => "{file.path} {file.content.size} {file.content.sha256}") == [
    ".index 0 e3b0c44298fc1c149afbf4c8996fb92427ae41e4649b934ca495991b7852b855",
    "CLIP/C0001.MP4 3 ba7816bf8f01cfea414140de5dae2223b00361a396177a9cb410ff61f20015ad",
  ]
}

test "files that differ only in their last byte have different contents" {
  Fs.files["card/a"] = concat(["x".repeat(70_000), "1"])
  Fs.files["card/b"] = concat(["x".repeat(70_000), "2"])
  files = Card.open("card").read().files
  expect files[0].content.head == files[1].content.head
  expect files[0].content != files[1].content
}

test "what can't be read is an obstacle, and the rest is still read" {
  for path in ["good", "locked", "shut/inner"] { Fs.files["card/{path}"] = "abc".bytes }
  file_details.make_symlink("good", "card/link")
  file_details.chmod("card/locked", 0)
  file_details.chmod("card/shut", 0)
  reading = Card.open("card").read()
  expect reading.files.map(file => file.path) == ["good"]
  expect reading.obstacles.map(obstacle => obstacle.path).sorted() == ["link", "locked", "shut"]
}

test "an obstacle is called what it is, wherever it is and wherever it leads" {
  for path in ["card/CLIP/good", "outside"] { Fs.files[path] = "abc".bytes }
  folder: Path = each("card", "card/CLIP")
  target: Path = each("/here/card/CLIP/good", "/here/card/CLIP", "/here/outside", "nowhere", "link")
  file_details.make_symlink(target, "{folder}/link")
  file_details.make_pipe("{folder}/pipe", 0x1b6)
  reading = Card.open("card").read()
  expect reading.files.map(file => file.path) == ["CLIP/good"]
  expect reading.obstacles.map(obstacle => obstacle.reason)
    == ["it's a link", "it's a pipe, a socket or a device that can't be used here"]
}

test "a file is known to differ from its listing only if it can be read" {
  Fs.files["reader/C1.MP4"] = "market".bytes
  card = Card.open("reader")
  listed = card.read().files[0]
  expect not card.starts_otherwise(listed)
  Fs.files["reader/C1.MP4"] = "palace".bytes
  expect card.starts_otherwise(listed)
  Fs.denied = ["reader/C1.MP4"]
  expect not card.starts_otherwise(listed)
}
