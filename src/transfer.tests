import sim
import system { FakeDisk }
import ./reads { FromAnywhere, Reads }
import ./samples { sample_content }

with Fs, Disk, FileInfo, FileControl = FakeDisk.new(), Reads = FromAnywhere {}

const home = "cardclear/cards/A/C1.MP4"

fn deliver_clip(on_card: Str, listed: Str) {
  Fs.files["card/C1.MP4"] = on_card.bytes
  _ = deliver(
    io.open("card/C1.MP4"),
    sample_content(listed),
    io.Folder.open_or_create("x"),
    home,
    checkpoint_bytes: 4096,
  )
}

test "a copy that isn't the listed footage never gets its name" {
  expect deliver_clip(each("palace", "market!", "mark"), "market") fails Mismatch {}
  expect io.walk("x", _ => true).all(entry => entry.stat.kind is :folder)
}

test "each file that's in the way is kept" {
  for text in ["first", "second", "third"] { deliver_clip(text, text) }
  expect io.read_text("x/cardclear/cards/A/C1.MP4") == "third"
  expect io.read_text("x/cardclear/set-aside/1_C1.MP4") == "first"
  expect io.read_text("x/cardclear/set-aside/2_C1.MP4") == "second"
}

test "a take's old folder goes once its last piece has moved" {
  for name in ["1", "2"] { Fs.files["x/cardclear/takes/old/{name}"] = name.bytes }
  for name in ["1", "2"] {
    _ = move_home(
      io.Folder.open_to_edit("x"),
      "cardclear/takes/old/{name}",
      "cardclear/takes/new/{name}",
    )
  }

  expect io.list_names("x/cardclear/takes") == ["new"]
  expect io.list_names("x/cardclear/takes/new") == ["1", "2"]
}

fn leave_partial(text: Str, note: Str) {
  Fs.files["x/{partial_path(sample_content("market"))}"] = text.bytes
  Fs.files["x/{checkpoint_path(sample_content("market"))}"] = note.bytes
}

test "a transfer resumes at its checkpoint" {
  leave_partial("mar and junk", "3")
  deliver_clip("???ket", "market")  // So the start can't have come from the card.
  expect Fs.files.get("x/{home}") == "market".bytes
}

test "a transfer starts again if what was left is wrong" {
  leave_partial("bad", each("3", "5", "99", "-1", ""))
  deliver_clip("market", "market")
  expect Fs.files.get("x/{home}") == "market".bytes
  expect io.list_names("x/cardclear/partial").is_empty()
}

test "a long transfer that meets a fault is finished by the next, and lasts" {
  footage = "0123456789".repeat(1000)
  Fs.files["card/C1.MP4"] = footage.bytes
  io.make_folders("x")
  simulate(() => sim.with_crashes(() => {
    deliver_clip(footage, footage) catch _ {}
  }))

  if each(true, false) { Disk.restart(Sim.below(9)) }
  if not Fs.files.has("x/{home}") { deliver_clip(footage, footage) }

  io.Folder.open_to_edit("x").sync_all(with_folders_above(home))  // As a verdict does.
  Disk.restart(Sim.below(9))
  expect Fs.files.get("x/{home}") == footage.bytes
}
