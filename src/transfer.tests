import system { FakeDisk }
import ./samples { sample_content }

with Fs, Disk, FileInfo, FileControl = FakeDisk.new()

const home = "cardclear/cards/A/C1.MP4"

fn deliver_clip(on_card: Str, listed: Str) {
  Fs.files["card/C1.MP4"] = on_card.bytes
  _ = deliver(io.open("card/C1.MP4"), sample_content(listed), io.Folder.open_or_create("x"), home)
}

test "a copy that isn't the listed footage never gets its name" {
  expect deliver_clip(each("palace", "market!", "mark"), "market") fails Mismatch {}
  expect io.walk("x", _ => true).all(entry => entry.stat.kind is :folder)
}

test "each file that's in the way is kept" {
  for text in ["first", "second", "third"] { deliver_clip(text, text) }
  expect io.read_text("x/cardclear/cards/A/C1.MP4") == "third"
  expect io.read_text("x/cardclear/set-aside/1_C1.MP4") == "first"
  expect io.read_text("x/cardclear/set-aside/2_C1.MP4") == "second"
}

test "a take's old folder goes once its last piece has moved" {
  for name in ["1", "2"] { Fs.files["x/cardclear/takes/old/{name}"] = name.bytes }
  for name in ["1", "2"] {
    move_home(
      io.Folder.open_to_edit("x"),
      "cardclear/takes/old/{name}",
      "cardclear/takes/new/{name}",
    )
  }

  expect io.list_names("x/cardclear/takes") == ["new"]
  expect io.list_names("x/cardclear/takes/new") == ["1", "2"]
}
