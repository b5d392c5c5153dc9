// These tests run the real main on a simulated machine.
import file_details
import grants
import sim
import server/scenarios {
  CommandResult, check_all_or_nothing, check_concurrent, main_host, power_loss, read_file,
  remove_file, run_command, write_file,
}
import ./day
import ./page_cache { Eviction, PageCache }
import ./samples { sample_content, sample_stream }

// The simulated disk plays the computer's memory. A path is in a list if it starts with an item.
shared type FakeCache {
  unsupported: List<Text> = [],
  failing: List<Text> = [],
  counterfeit: List<Text> = [],  // These files are wrong once they come from their drive.
}

FakeCache is PageCache {
  fn can_evict(self, _folder: grants.Readable) -> Bool { not @unsupported.has("") }

  fn evict(self, path: [u8], _inode: Int) -> Eviction {
    if @unsupported.any(start => path.starts_with(start)) { return :unsupported }
    if @failing.any(start => path.starts_with(start)) { return :failed }
    if @counterfeit.any(start => path.starts_with(start)) {
      main_host().edit_disk(disk => if edit disk.files.get(path.utf8_lossy()) is some(bytes) {
        for edit byte in bytes { byte = 0 }
      })
    }

    :evicted
  }
}

with PageCache = FakeCache {}

const two_cards: [(Str, [u8])] = [
  ("a/CLIP/C0001.MP4", "market scene"),
  ("a/CLIP/C0002.MP4", "wedding, first half"),
  ("a/INDEX.XML", "index"),
  ("b/CLIP/C0001.MP4", "wedding ends"),
  ("b/INDEX.XML", "index"),
]

fn with_cards(scene: fn()) {
  scenarios.run(
    main,
    autostart: false,
    settings: ["CARDCLEAR_PROJECT=film"],
    files: two_cards,
    scene,
  )
}

// Runs a command that has to succeed, and returns what it prints.
fn output_of(arguments: Str) -> Text {
  result = run_command(arguments)
  expect result == CommandResult { stdout: result.stdout }
  result.stdout
}

fn expect_refusal(arguments: Str, words: Str) {
  result = run_command(arguments)
  expect result.stderr.contains(words)
  expect result.exit_code == 2
}

test "a card is known by its contents, and a name is used once" with scenarios {
  with_cards(() => {
    expect output_of("scan A001 a") == "Listed A001: 3 files, 36 B.\n"
    expect output_of("scan other a") == "This card is already listed as A001.\n"
    write_file("a/CLIP/C0001.MP4", "palace scene")
    expect_refusal("scan a001 a", "already listed with other files")
    expect output_of("scan A003 a") == "Listed A003: 3 files, 36 B.\n"
  })
}

test "a scan refuses an empty reader, a project on the card and damaged records" with scenarios {
  with_cards(() => {
    main_host().edit_disk(disk => disk.folders["empty"] = true)
    expect_refusal("scan A001 empty", "Is the card in its reader?")
    expect_refusal("scan A001 nowhere", "no such file or folder")
    expect_refusal("scan ../up a", "can't be blank")
    expect_refusal("CARDCLEAR_PROJECT=a/film scan A001 a", "is on the card")
    write_file("film/cards.json", "half")
    expect_refusal("scan A001 a", "is damaged")
    expect read_file("film/cards.json") == "half"
  })
}

test "two scans at once are both kept" with scenarios {
  with_cards(() => check_concurrent("scan A001 a", each("scan A002 b", "scan A001 b")))
}

test "whatever fails, a scan is saved whole or not at all" with scenarios {
  with_cards(() => {
    _ = output_of("scan A001 a")
    check_all_or_nothing("scan A002 b")
  })
}

test "part of a card is listed only with --salvage" with scenarios {
  with_cards(() => {
    main_host().edit_disk(disk => disk.denied = ["a/CLIP/C0002.MP4"])
    expect_refusal("scan A001 a", "--salvage")
    expect run_command("scan A001 a --salvage") == CommandResult {
      exit_code: 1,
      stdout: "Listed A001: 2 files, 17 B.\n  can't read CLIP/C0002.MP4: access is denied\n",
    }
  })
}

// Gives the folder a file system of its own.
fn mount(folder: Str) {
  main_host().edit_disk(disk => {
    disk.folders[folder] = true
    disk.mount(folder)
  })
}

// Volumes X and X2 share a disk.
fn with_drives(scene: fn()) {
  with_cards(() => {
    for folder in ["x", "x2", "y"] { mount(folder) }
    _ = output_of("register X --disk lacie -d x")
    _ = output_of("register X2 --disk LaCie -d x2")
    _ = output_of("register Y --disk seagate -d y")
    scene()
  })
}

test "the project's folder holds both of its records" with scenarios {
  with_drives(() => {
    _ = output_of("scan A001 a")
    expect all_files().keys().filter(path => path.ends_with(".json")).sorted()
      == ["film/cards.json", "film/register.json"]
  })
}

test "registering a volume again corrects it, and a name is used once" with scenarios {
  with_drives(() => {
    expect_refusal("register X --disk seagate -d y", "already called X")
    _ = output_of("register Z --disk lacie -d x2")
    expect output_of("register Z --disk toshiba -d x2") == """
      Volume X is on disk lacie.
      Volume Y is on disk seagate.
      Volume Z is on disk toshiba.

      """
  })
}

// A cloning tool copies the hidden label along with everything else.
fn clone_volume(from: Str, to: Str) {
  mount(to)
  write_file("{to}/.cardclear-volume", read_file("{from}/.cardclear-volume") else panic("no label"))
}

test "registering a clone doesn't move its original to another disk" with scenarios {
  with_drives(() => {
    _ = output_of("scan A002 b")
    clone_volume("x", "z")
    registered = run_command("register Z --disk toshiba -d z")
    expect not run_command("copy b -d x -d x2").stdout.contains("CLEARED")
    expect registered.exit_code == 2 and registered.stderr.contains("labeled as volume X")

    remove_file("z/.cardclear-volume")
    _ = output_of("register Z --disk toshiba -d z")
    expect output_of("copy b -d x -d z").ends_with(b_cleared)
  })
}

test "a clone isn't used beside its original" with scenarios {
  with_drives(() => {
    _ = output_of("scan A002 b")
    clone_volume("x", "z")  // For all that the program knows, z is on y's disk.
    expect_refusal("{each("plan", "copy", "verdict")} b -d z -d x -d y", "both labeled as volume X")
  })
}

test "a disk that's mounted at a volume's cardclear folder doesn't pass for it" with scenarios {
  with_drives(() => {
    _ = output_of("scan A002 b")
    mount("x/cardclear")  // This may be y's disk too.
    expect_refusal("copy b -d x -d y", "x/cardclear is on another file system")
  })
}

test "wherever another disk is mounted, a verdict upholds what a copy cleared" with scenarios {
  with_drives(() => {
    _ = output_of("scan A002 b")
    mount(
      "x/{each("cardclear", "cardclear/partial", "cardclear/cards", "cardclear/takes", "mine")}"
    )
    expect run_command("copy b -d x -d y").stdout.contains("CLEARED")
      == run_command("verdict b -d x -d y").stdout.contains("CLEARED")
  })
}

test "a card isn't labeled as a volume" with scenarios {
  with_cards(() => {
    write_file("c/DCIM/100GOPRO/GX010001.MP4", "okada ride")
    _ = output_of("scan A001 a")
    for folder in ["a", "c"] {
      expect_refusal("register X --disk lacie -d {folder}", "looks like a card")
      expect read_file("{folder}/.cardclear-volume") is none
    }

    expect output_of("register X --disk lacie -d c --not-a-card") == "Volume X is on disk lacie.\n"
  })
}

test "an unscanned card of an unknown layout isn't labeled" with scenarios {
  with_cards(() => {
    clip = each("A001R1AB/A001C001_270108_R1AB.mxf", "FOLDER01/ZOOM0001/ZOOM0001_Tr1.WAV")
    write_file("c/{clip}", "scene one")
    before = all_files()
    expect_refusal("register Main --disk lacie -d c", "--not-a-card")
    expect all_files() == before
    expect not main_host().edit_disk(disk => disk.is_folder("film"))
  })
}

test "a drive needs --not-a-card only for a visible name, and only once" with scenarios {
  with_cards(() => {
    write_file("x/.Trashes/note", "old")
    write_file("y/.Trashes/note", "old")
    if each(true, false) {
      write_file("y/notes.txt", "reel list")
    } else {
      main_host().edit_disk(disk => disk.folders["y/lost+found"] = true)
    }

    _ = output_of("register X --disk lacie -d x")
    expect_refusal("register Y --disk seagate -d y", "--not-a-card")
    _ = output_of("register Y --disk seagate -d y --not-a-card")
    _ = output_of("register Y --disk toshiba -d y")
  })
}

fn all_files() -> Map<Text, List<u8>> { main_host().edit_disk(disk => disk.files) }

// Card a has been scanned, and the others haven't.
fn with_more_cards(scene: fn()) {
  with_drives(() => {
    _ = output_of("scan A001 a")
    write_file("c/DCIM/100MEDIA/C1.MP4", "okada ride")
    write_file("d/A001_01071200_C001.braw", "lagoon")
    write_file("e/ZOOM0001.WAV", "drums")
    scene()
  })
}

test "no label is put anywhere on a card" with scenarios {
  with_more_cards(() => {
    main_host().edit_disk(disk => for card in ["a", "c", "d"] { disk.folders["{card}/NEW"] = true })
    before = all_files()
    for folder in ["a/CLIP", "a/NEW", "c/DCIM", "c/DCIM/100MEDIA", "c/NEW", "d", "d/NEW", "e"] {
      expect_refusal("register Z --disk toshiba -d {folder}", "looks like a card")
    }

    expect all_files() == before
  })
}

test "no command keeps its records on a card" with scenarios {
  with_more_cards(() => {
    project = each("c", "c/film", "c/DCIM/new/film", "d/film", "e/film", "a/film")
    if project == "a/film" {
      write_file("a/film/cards.json", read_file("film/cards.json") else "")
    }

    before = all_files()
    for command in ["register X --disk lacie -d x", "scan A002 b", "join A:1 A:2", "split A:1"] {
      expect_refusal("CARDCLEAR_PROJECT={project} {command}", "looks like a card")
    }

    expect all_files() == before
    expect not main_host().edit_disk(disk => disk.is_folder("c/film") or disk.is_folder("d/film"))
  })
}

test "the records may be in a home folder or on a volume, though it has a DCIM" with scenarios {
  with_cards(() => {
    write_file("c/DCIM/phone.jpg", "selfie")
    _ = output_of("HOME=/here/c CARDCLEAR_PROJECT=c/home scan A001 a")
    _ = output_of("CARDCLEAR_PROJECT=c/film register C --disk lacie -d c --not-a-card")
    _ = output_of("CARDCLEAR_PROJECT=c/film scan A001 a")
  })
}

fn copy_b_by_hand(folder: Str) {
  write_file("{folder}/renamed.mp4", "wedding ends")
  write_file("{folder}/INDEX.XML", "index")
}

const b_cleared = "A002 in b: CLEARED, safe to reuse. 2 files, 17 B, verified on two disks.\n"

test "copies count by their contents, and only on different disks" with scenarios {
  with_drives(() => {
    _ = output_of("scan A002 b")
    for folder in ["x/old", "x2/old", "y/.Trashes", "y/$RECYCLE.BIN", "y/mounted"] {
      copy_b_by_hand(folder)
    }

    mount("y/mounted")
    write_file("y/CLIP/C0001.MP4", "market scene")
    expect run_command("verdict b -d x -d x2 -d y") == CommandResult {
      exit_code: 1,
      stdout: """
        A002 in b: KEEP, do not reuse. Unprotected: 2 files, 17 B.
          CLIP/C0001.MP4: only on disk lacie
          INDEX.XML: only on disk lacie

        """,
    }

    copy_b_by_hand("y/old")
    expect output_of("verdict b -d x -d y") == b_cleared
  })
}

// It may not have been flushed, and the next copy would remove it.
test "an interrupted transfer isn't a copy, even with all of its bytes" with scenarios {
  with_drives(() => {
    for folder in ["x", "y/cardclear/partial"] { copy_b_by_hand(folder) }
    result = run_command("verdict b -d x -d y")
    expect result.exit_code == 1 and result.stdout.count(": only on disk lacie\n") == 2
  })
}

test "a copy that differs only in its last byte doesn't count" with scenarios {
  with_drives(() => {
    for (folder, last) in [("c", "1"), ("x", "1"), ("y", "2")] {
      write_file("{folder}/C1.MP4", concat(["x".repeat(70_000), last]))
    }

    result = run_command("verdict c -d x -d y")
    expect result.exit_code == 1 and result.stdout.ends_with("  C1.MP4: only on disk lacie\n")
  })
}

test "a drive that stores the wrong bytes clears no card, whoever made its copies" with scenarios {
  with_drives(() => {
    _ = output_of("scan A002 b")
    match each("nobody", "copy", "the editor") {
      "copy" => _ = output_of("copy b -d x -d y")
      "the editor" => for folder in ["x", "y"] { copy_b_by_hand(folder) }
      else => copy_b_by_hand("x")
    }

    PageCache.counterfeit = ["y/"]
    if each(true, false) {
      copied = run_command("copy b -d x -d y")
      expect copied.exit_code == 1
      expect copied.stdout.contains("KEEP, do not reuse. Unprotected: 2 files, 17 B.")
    }

    result = run_command("verdict b -d x -d y")
    expect result.exit_code == 1 and result.stdout.count(": only on disk lacie\n") == 2
  })
}

test "a verdict goes by what the card holds, and not by what was last read of it" with scenarios {
  with_drives(() => {
    _ = output_of("scan A002 b")
    _ = output_of("copy b -d x -d y")
    PageCache.counterfeit = ["b/INDEX.XML"]
    result = run_command("{each("copy", "verdict")} b -d x -d y")
    expect result.exit_code == 1 and result.stdout.ends_with("  INDEX.XML: no verified copy\n")
  })
}

test "a file that can't be had from its drive is unreadable, unless there was a warning"
    with scenarios {
  with_drives(() => {
    _ = output_of("scan A002 b")
    _ = output_of("copy b -d x -d y")
    (start, line) =
      each(("y/", "  INDEX.XML: only on disk lacie\n"), ("b/IN", "  can't read INDEX.XML: "))
    if each(true, false) { PageCache.failing = [start] } else { PageCache.unsupported = [start] }
    result = run_command("{each("copy", "verdict")} b -d x -d y")
    expect result.exit_code == 1 and result.stdout.contains(line)
    expect not result.stdout.contains("CLEARED")
  })
}

test "a system that can't read past its memory warns once, and goes on" with scenarios {
  with_drives(() => {
    PageCache.unsupported = [""]
    _ = output_of("scan A002 b")
    _ = output_of("plan b -d x -d y")
    for command in ["copy", "verdict"] {
      result = run_command("{command} b -d x -d y")
      expect result.exit_code == 0 and result.stdout.ends_with(b_cleared)
      expect result.stderr.lines().size == 1
      expect result.stderr.contains("plug them in again and run verdict")
    }
  })
}

test "a scan and a preview may read from memory" with scenarios {
  with_drives(() => {
    for folder in ["x", "y"] { copy_b_by_hand(folder) }
    _ = output_of("scan A002 b")
    _ = output_of("plan b -d x -d y")
    expect PageCache.evict never called
  })
}

test "a card that gains a clip as it's being read isn't cleared" with scenarios {
  with_drives(() => {
    for folder in ["x", "y"] { copy_b_by_hand(folder) }

    // The clip arrives later each time, until it's too late to be read with the others.
    var was_noticed = false, operation = 0
    while not was_noticed {
      operation += 1
      (result, _) = sim.pause_at_file_operation(
        operation,
        1m,
        () => run_command("verdict b -d x -d y"),
        _ => write_file("b/CLIP/C0002.MP4", "palace scene"),
      )

      remove_file("b/CLIP/C0002.MP4")
      expect result.exit_code == 1 and not result.stdout.contains("CLEARED")
      was_noticed = result.stdout.contains("it changed while it was being read")
    }
  })
}

test "a link on a card is called a link" with scenarios {
  with_drives(() => {
    main_host().run_function(() => file_details.make_symlink("INDEX.XML", "b/L.MP4"))
    for command in ["scan A002 b", "scan A002 b --salvage", "copy b -d x -d y", "verdict b -d x"] {
      expect run_command(command).stdout.ends_with("  can't read L.MP4: it's a link\n")
    }
  })
}

test "a listing alone never clears a card" with scenarios {
  with_drives(() => {
    _ = output_of("scan A002 b")
    for folder in ["x", "y"] { copy_b_by_hand(folder) }
    listed = run_command(each("verdict -d x -d y", "verdict --listed a002 -d x -d y"))
    expect listed.exit_code == 3 and listed.stdout.starts_with("A002: PROTECTED AS LISTED")

    path = each("CLIP/C0001.MP4", "CLIP/C0002.MP4")
    write_file("b/{path}", "palace scene")
    reused = run_command("verdict b -d x -d y")
    expect reused.exit_code == 1 and reused.stdout.ends_with("  {path}: no verified copy\n")
  })
}

test "a folder inside a card is never taken for the card" with scenarios {
  with_drives(() => {
    // A card in a reader is a file system, so its folders' names don't matter.
    (part, is_mounted) = each(("DCIM", false), ("DCIM/100MEDIA", false), ("REEL", true))
    for folder in ["c/{part}", "x", "y"] { write_file("{folder}/C1.MP4", "market") }
    write_file("c/OTHER/C2.MP4", "palace")
    if is_mounted { mount("c") }

    advice = "looks like part of a card. Give its top folder, /here/c."
    expect_refusal("scan C c/{part}", advice)
    _ = output_of("scan C c/{part} --whole-card")
    for command in ["plan", "copy", "verdict"] {
      expect_refusal("{command} c/{part} -d x -d y", advice)
      expect_refusal("{command} c/{part} -d x -d y --trust-register", advice)
    }

    expect run_command("verdict c -d x -d y").stdout.ends_with("OTHER/C2.MP4: no verified copy\n")
    expect output_of("verdict c/{part} -d x -d y --whole-card").contains("CLEARED")
  })
}

test "a folder inside a listed card is known for one, but not one in a home folder" with scenarios {
  with_cards(() => {
    _ = output_of("scan A001 a")
    expect_refusal("scan part a/CLIP", "looks like part of a card")

    write_file("DCIM/phone.jpg", "selfie")
    expect_refusal("scan A002 b", "looks like part of a card")
    _ = output_of("HOME=/here scan A002 b")
  })
}

test "a drive that's unplugged, on a card or not what the register says is refused" with scenarios {
  with_drives(() => {
    main_host().edit_disk(
      disk => for folder in ["bare", "x/inner", "x/other", "b/backup"] {
        disk.folders[folder] = true
      }
    )

    expect_refusal("verdict b -d x -d bare", "Is its drive plugged in?")
    expect_refusal("CARDCLEAR_PROJECT=other verdict b -d x", "isn't in this project's register")
    for at, folder in ["x/inner", "x/other", "b/backup"] {
      _ = output_of("register V{at} --disk disk{at} -d {folder}")
    }

    expect_refusal("verdict b -d x -d x", "overlap")
    expect_refusal("verdict b -d x -d x/inner", "overlap")
    expect_refusal("verdict b -d b/backup --trust-register", "overlap")
    expect_refusal("verdict b/CLIP -d b/backup", "same file system as the card")
    expect_refusal("verdict b -d x/inner -d x/other", "same file system as volume V0")
  })
}

fn scan_both() {
  _ = output_of("scan A001 a")
  _ = output_of("scan A002 b")
}

const join_wedding = "join A001:C0002.MP4 A002:CLIP/C0001.MP4"

test "clips are joined and split by hand" with scenarios {
  with_cards(() => {
    scan_both()
    apart = output_of("takes")
    for _ in 0..2 { _ = output_of(join_wedding) }
    expect_refusal("join A001:C0001.MP4 A002:C0001.MP4", "already follows another piece")
    expect_refusal("join A002:C0001.MP4 A001:C0001.MP4 A001:C0002.MP4", "same take already")
    expect_refusal("join A001:C0001.MP4 A002:C0009.MP4", "has no file")
    expect output_of("takes") == """
      A001:CLIP/C0001.MP4, 12 B
      A001:CLIP/C0002.MP4, 31 B in 2 pieces
        1. A001:CLIP/C0002.MP4
        2. A002:CLIP/C0001.MP4

      """

    _ = output_of("split A002:C0001.MP4")
    expect output_of("takes") == apart
  })
}

test "a scan joins the pieces that the camera numbered" with scenarios {
  with_cards(() => {
    write_file("c/GX010001.MP4", "okada")
    write_file("d/GX020001.MP4", "ride")
    _ = output_of("scan G2 d")
    expect output_of("takes").contains("starts at piece 2")
    expect output_of("scan G1 c").ends_with("  G1:GX010001.MP4 continues in G2:GX020001.MP4.\n")
    expect output_of("takes").starts_with("G1:GX010001.MP4, 9 B in 2 pieces")
  })
}

// Drops the fingerprints from the names of folders.
fn unmarked(text: Str) -> Text {
  text.split('/')
    .map(name => if name.cut_last('-') is (stem, some(mark)) and mark.size == 8 {
      stem
    } else {
      name
    })
    .join("/")
}

test "a preview puts the quickest card first, and leaves out what's already copied" with scenarios {
  with_drives(() => {
    scan_both()
    _ = output_of(join_wedding)
    write_file("x/mine/selects.mp4", "market scene")
    write_file("y/CLIP/C0001.MP4", "palace scene")
    expect unmarked(output_of("plan a b -d x -d y")) == """
      1. A002: 34 B to copy
        copy A002:INDEX.XML (5 B) to X:cardclear/cards/A002/INDEX.XML
        copy A002:INDEX.XML (5 B) to Y:cardclear/cards/A002/INDEX.XML
        copy A002:CLIP/C0001.MP4 (12 B) to X:cardclear/takes/A001-C0002/02_A002_C0001.MP4
        copy A002:CLIP/C0001.MP4 (12 B) to Y:cardclear/takes/A001-C0002/02_A002_C0001.MP4
      2. A001: 60 B to copy
        copy A001:CLIP/C0001.MP4 (12 B) to Y:cardclear/cards/A001/CLIP/C0001.MP4
        copy A001:INDEX.XML (5 B) to X:cardclear/cards/A001/INDEX.XML
        copy A001:INDEX.XML (5 B) to Y:cardclear/cards/A001/INDEX.XML
        copy A001:CLIP/C0002.MP4 (19 B) to X:cardclear/takes/A001-C0002/01_A001_C0002.MP4
        copy A001:CLIP/C0002.MP4 (19 B) to Y:cardclear/takes/A001-C0002/01_A001_C0002.MP4

      """
  })
}

test "a preview says what it lacks" with scenarios {
  with_drives(() => {
    expect_refusal("plan a -d x -d y", "scan it first")
    scan_both()
    one_disk = run_command("plan a -d x -d x2")
    expect one_disk.exit_code == 1 and one_disk.stdout.contains("Connect a drive on another disk.")
    no_card = run_command("plan -d x -d y")
    expect no_card.stdout.contains("Card A002 is needed in a reader, for 2 files")
    expect no_card == CommandResult { exit_code: 1, stdout: no_card.stdout }
  })
}

test "two disks that are too full are said to lack room" with scenarios {
  with_drives(() => {
    _ = output_of("scan A002 b")
    main_host().edit_disk(disk => disk.free_bytes = 4)
    result = run_command("{each("plan", "copy")} b {each("-d x -d y", "-d x -d x2 -d y")}")
    expect result.exit_code == 1
    expect result.stdout.lines().last()
      == "  There's no room for all of its takes on two disks. Connect another drive."
  })
}

test "drives that share a disk aren't said to lack room" with scenarios {
  with_drives(() => {
    _ = output_of("scan A002 b")
    (drives, disk) = each(("-d x", "lacie"), ("-d x -d x2", "lacie"), ("-d x2 -d x", "LaCie"))
    result = run_command("{each("plan", "copy")} b {drives}")
    expect result.stdout.lines().last()
      == "  These drives are all on disk {disk}. Connect a drive on another disk."
    expect result.exit_code == 1 and not result.stdout.contains("no room")
  })
}

test "a preview doesn't take a new card for one with its names, sizes and times" with scenarios {
  with_drives(() => {
    _ = output_of("scan A002 b")
    _ = output_of("copy b -d x -d y")
    main_host().edit_disk(disk => disk.files["b/CLIP/C0001.MP4"] = "palace scene".bytes)
    expect_refusal("{each("plan", "copy")} b -d x -d y", "scan it first")
  })
}

// Each file below the folder, as "path = text".
fn files_in(folder: Str) -> List<Text> {
  files = main_host().edit_disk(disk => disk.files.filter_map((path, bytes) => {
    "{unmarked(try path.strip_prefix("{folder}/"))} = {bytes.utf8_lossy()}"
  }))

  files.sorted()
}

const copied_cards: List<Text> = [
  "cards/A001/CLIP/C0001.MP4 = market scene",
  "cards/A001/INDEX.XML = index",
  "cards/A002/INDEX.XML = index",
  "takes/A001-C0002/01_A001_C0002.MP4 = wedding, first half",
  "takes/A001-C0002/02_A002_C0001.MP4 = wedding ends",
]

fn expect_all_copied(spare: Str? = none) {
  for volume in ["x", "y"] {
    expect files_in("{volume}/cardclear").filter(file => file != spare) == copied_cards
  }

  for (path, bytes) in two_cards { expect read_file(path)?.bytes == bytes }
  expect files_in("a").size + files_in("b").size == two_cards.size
}

test "a copy does what its preview shows, and a second one does nothing" with scenarios {
  with_drives(() => {
    scan_both()
    _ = output_of(join_wedding)
    preview = output_of("plan a b -d x -d x2 -d y")
    copied = output_of("copy a b -d x -d x2 -d y")
    expect copied.lines().filter(line => line.starts_with(" "))
      == preview.lines().filter(line => line.starts_with(" "))
    expect copied.lines()[4] == b_cleared.trim()
    expect_all_copied()
    expect files_in("x2/cardclear").is_empty()
    expect output_of("copy a b -d x -d y") == output_of("verdict a b -d x -d y")
  })
}

test "two clips on a card that are alike both get copied" with scenarios {
  with_drives(() => {
    for track in 1..=2 { write_file("c/Tr{track}.WAV", "silence") }
    _ = output_of("scan C c")
    _ = output_of("copy c -d x -d y")
    expect files_in("x/cardclear") == ["cards/C/Tr1.WAV = silence", "cards/C/Tr2.WAV = silence"]

    // Nor does one stand in for the other later.
    lost = "/Tr{each(1, 2)}.WAV"
    for path in all_files().keys() {
      if path.starts_with("x/") and path.ends_with(lost) { remove_file(path) }
    }

    _ = output_of("copy c -d x -d y")
    expect files_in("x/cardclear").size == 2
  })
}

test "an empty clip isn't joined, since every empty file would pass for it" with scenarios {
  with_drives(() => {
    for path in ["a/A.BIN", "a/B.BIN", "b/CLIP/C0001.MP4"] { write_file(path, "") }
    scan_both()
    joined = run_command(join_wedding)
    _ = output_of("copy a b -d x -d y")
    expect files_in("x/cardclear").filter(file => file.ends_with(" = "))
      == ["cards/A001/A.BIN = ", "cards/A001/B.BIN = ", "cards/A002/CLIP/C0001.MP4 = "]
    expect joined.exit_code == 2 and joined.stderr.contains("empty")
  })
}

test "a piece whose card has gone is moved in beside the next" with scenarios {
  with_drives(() => {
    _ = output_of("scan A001 a")
    _ = output_of("copy a -d x -d y")
    _ = output_of("scan A002 b")
    _ = output_of(join_wedding)
    expect output_of("copy b -d x -d y")
      .contains("{b_cleared}Putting takes together:\n  move A001:")
    expect_all_copied()

    _ = output_of("split A002:C0001.MP4")
    expect run_command("copy -d x -d y").exit_code == 3
    expect files_in("x/cardclear/takes").is_empty() and files_in("x/cardclear/cards").size == 5
  })
}

test "the editor's copy of a piece stays put, even in the cardclear folder" with scenarios {
  with_second_card(() => {
    write_file("x/cardclear/best/vows.mp4", "wedding, first half")
    _ = output_of("copy b -d x -d y")
    expect read_file("x/cardclear/best/vows.mp4") == "wedding, first half"
    expect_all_copied(spare: "best/vows.mp4 = wedding, first half")
  })
}

test "a take that's left in pieces isn't reported as done" with scenarios {
  with_drives(() => {
    mount("z")
    _ = output_of("register Z --disk toshiba -d z")
    scan_both()
    _ = output_of("copy a -d x -d y")
    _ = output_of(join_wedding)
    expect run_command("plan b -d x2 -d z").exit_code == 1
    expect run_command("copy b -d x2 -d z").exit_code == 1
    again = run_command("copy b -d x2 -d z")
    expect again == CommandResult {
      exit_code: 1,
      stdout: b_cleared
        + "Card A001 is needed in a reader, for 1 file that these drives lack.\n"
        + "The take that starts with A001:CLIP/C0002.MP4 isn't whole on two of these disks.\n",
    }

    // The missing piece can come from a drive as well as from its card.
    _ = output_of("copy b -d z -d y")
    for volume in ["y", "z"] { expect files_in("{volume}/cardclear/takes").size == 2 }
  })
}

test "a damaged copy is set aside, and replaced from the other disk" with scenarios {
  with_drives(() => {
    _ = output_of("scan A002 b")
    home = output_of("copy b -d x -d y").lines()[0].cut_last(':').1 else ""
    write_file("x/{home}", "wedding endz")
    expect run_command("verdict b -d x -d y").stdout.ends_with("C0001.MP4: only on disk seagate\n")
    expect run_command("copy --listed A002 -d x -d y").stderr.contains("failed its check")
    expect files_in("x/cardclear/set-aside") == ["1_C0001.MP4 = wedding endz"]
    expect output_of("verdict b -d x -d y") == b_cleared
  })
}

test "a damaged clip is replaced, though the editor has a good copy on that volume" with scenarios {
  with_drives(() => {
    _ = output_of("scan A002 b")
    home = output_of("copy b -d x -d y").lines()[0].cut_last(':').1 else ""
    copy_b_by_hand("x/mine")
    write_file("x/{home}", "wedding endz")
    expect run_command("copy b -d x -d y").stderr.contains("failed its check")
    expect read_file("x/{home}") == "wedding ends"
  })
}

test "a good clip isn't left among the copies that failed" with scenarios {
  with_drives(() => {
    _ = output_of("scan A002 b")
    home = output_of("copy b -d x -d y").lines()[0].cut_last(':').1 else ""
    remove_file("x/{home}")
    write_file("x/cardclear/set-aside/1_C0001.MP4", "wedding ends")
    expect output_of("copy b -d x -d y").ends_with(b_cleared)
    expect read_file("x/{home}") == "wedding ends"
  })
}

test "pieces that have swapped names are put back in order" with scenarios {
  with_drives(() => {
    // A camera cuts a take into pieces of one size, so their sizes and times may not tell them
    // apart.
    write_file("b/CLIP/C0001.MP4", "wedding, other half")
    scan_both()
    _ = output_of(join_wedding)
    _ = output_of("copy a b -d x -d y")
    for volume in ["x", "y"] {
      pieces = all_files().keys().filter(path => path.starts_with("{volume}/cardclear/takes/"))
      [first, second] = pieces.sorted() else panic("the take has two pieces")
      main_host().edit_disk(disk => {
        disk.files[first] = "wedding, other half".bytes
        disk.files[second] = "wedding, first half".bytes
      })
    }

    expect run_command("copy -d x -d y").exit_code == 3
    for volume in ["x", "y"] {
      expect files_in("{volume}/cardclear/takes") == [
        "A001-C0002/01_A001_C0002.MP4 = wedding, first half",
        "A001-C0002/02_A002_C0001.MP4 = wedding, other half",
      ]
    }
  })
}

test "new footage with the old names, sizes and times isn't cleared" with scenarios {
  with_drives(() => {
    opening = "x".repeat(70_000)  // So its first bytes don't give it away either.
    write_file("b/CLIP/C0001.MP4", "{opening}wedding ends")
    _ = output_of("scan A002 b")
    if each(true, false) { _ = output_of("copy b -d x -d y") }
    main_host()
      .edit_disk(disk => disk.files["b/CLIP/C0001.MP4"] = concat([opening, "palace scene"]))
    result = run_command("copy b -d x -d y")
    expect result.exit_code == 1 and result.stdout.ends_with("  CLIP/C0001.MP4: no verified copy\n")

    _ = output_of("scan A003 b")
    expect output_of("copy b -d x -d y").contains("A003 in b: CLEARED")
  })
}

fn is_on_both_disks(text: Str) -> Bool {
  ["x", "y"].all(
    volume => files_in(volume)
      .any(file => file.ends_with(" = {text}") and not file.contains("partial/"))
  )
}

// Card a has been cleared, and b has the rest of its take. So copying b both writes and moves.
fn with_second_card(scene: fn()) {
  with_drives(() => {
    scan_both()
    _ = output_of("copy a -d x -d y")
    _ = output_of(join_wedding)
    scene()
  })
}

test "whatever fails, nothing cleared is lost, and the next copy finishes" with scenarios {
  set_time_limit(120s)
  with_second_card(() => {
    first = simulate(() => run_command("copy b -d x -d y"))
    if each(true, false) { power_loss() }
    expect ["market scene", "wedding, first half", "index"].all(is_on_both_disks)
    if first.stdout.contains("CLEARED") { expect is_on_both_disks("wedding ends") }

    expect output_of("copy b -d x -d y").contains(b_cleared)
    power_loss()

    // A power cut in the middle of a move can leave the piece under its old name as well.
    expect_all_copied(spare: "cards/A001/CLIP/C0002.MP4 = wedding, first half")
  })
}

test "a take is put together and kept on a drive that lacks ext4's features" with scenarios {
  with_drives(() => {
    lacking = each("case", "new renames", "plain syncs", "modes")
    main_host().edit_disk(disk => {
      disk.supports_links = false
      disk.ignores_case = lacking == "case"
      disk.supports_new_renames = lacking != "new renames"
      disk.syncs_like_mac = lacking == "plain syncs"
      if lacking == "modes" { disk.fixed_mode = 0x1ff }
    })

    scan_both()
    _ = output_of("copy a -d x -d y")
    _ = output_of(join_wedding)
    _ = output_of("copy b -d x -d y")
    power_loss()
    expect_all_copied()
  })
}

test "two copies at once take turns" with scenarios {
  set_time_limit(120s)
  with_drives(() => {
    scan_both()
    check_concurrent("copy b -d x -d y", "copy b -d x -d y", busy: ["another copy is using"])
  })
}

test "a copy that's deleted while the other is being made doesn't count" with scenarios {
  set_time_limit(120s)
  with_drives(() => {
    _ = output_of("scan A002 b")
    copy_b_by_hand("x/mine")
    (result, was_early) = sim.pause_at_file_operation(
      each(1..=30) * 5,
      1m,
      () => run_command("copy b -d x -d y"),
      _ => {
        remove_file("x/mine/renamed.mp4")
        files_in("y/cardclear/cards").size < 2
      },
    )

    if was_early == true and result.stdout.contains("CLEARED") {
      expect is_on_both_disks("wedding ends")
    }
  })
}

test "a drive that fills up leaves the card unprotected, and no partial file" with scenarios {
  with_drives(() => {
    _ = output_of("scan A002 b")
    main_host().edit_disk(disk => disk.free_bytes = 22)  // The fake's volumes share this room.
    result = run_command("copy b -d x -d y")
    expect result.exit_code == 1
      and result.stdout.ends_with("  CLIP/C0001.MP4: only on disk lacie\n")
    expect files_in("y/cardclear/partial").is_empty()
  })
}

// Card b is on x, and y has just enough room for it.
fn with_tight_drive(scene: fn()) {
  with_drives(() => {
    _ = output_of("scan A002 b")
    _ = run_command("copy b -d x")
    main_host().edit_disk(disk => disk.free_bytes = 17)
    scene()
  })
}

test "the room that an interrupted transfer took is there for it to finish in" with scenarios {
  with_tight_drive(() => {
    write_file("y/cardclear/partial/{sample_content("wedding ends").sha256}", "wedding")
    main_host().edit_disk(disk => disk.free_bytes = 10)
    expect output_of("copy b -d x -d y").ends_with(b_cleared)
  })
}

test "wherever a copy that just fits is stopped, the next one finishes" with scenarios {
  set_time_limit(120s)
  with_tight_drive(() => {
    _ = simulate(only: [:crash, :power_loss], () => run_command("copy b -d x -d y"))

    // A torn rename leaves one file with two names, and the fake charges for both.
    for text in ["wedding ends", "index"] {
      if files_in("y").count(file => file.ends_with(" = {text}")) == 2 {
        main_host().edit_disk(disk => disk.free_bytes += text.size)
      }
    }

    expect output_of("copy b -d x -d y").ends_with(b_cleared)
  })
}

test "AVCHD pieces are joined by their clocks, though their names repeat" with scenarios {
  with_cards(() => {
    write_file("c/00000.MTS", sample_stream([100, 500_000]))
    write_file("d/00000.MTS", sample_stream([100, 700_000]))
    write_file("e/00000.MTS", sample_stream([503_600, 900_000]))
    for name in ["c", "d"] { _ = output_of("scan {name} {name}") }
    expect output_of("scan e e").lines()[1..] == ["  c:00000.MTS continues in e:00000.MTS."]
  })
}

test "a copy that goes bad as it's being used stops counting, and the card is used" with scenarios {
  set_time_limit(120s)
  with_drives(() => {
    _ = output_of("scan A002 b")
    copy_b_by_hand("x/mine")
    (result, _) = sim.pause_at_file_operation(
      each(1..=30) * 5,
      1m,
      () => run_command("copy b -d x -d y"),
      _ => main_host().edit_disk(disk => disk.files["x/mine/renamed.mp4"] = "wedding endz".bytes),
    )

    if result.stderr.contains("didn't copy as listed") {
      expect result.stdout.ends_with("  CLIP/C0001.MP4: only on disk seagate\n")
    }
  })
}

test "a first card, from a wrong folder and one disk to its clearance" with scenarios {
  files: [(Str, [u8])] = [
    ("arri/A001R1AB/A001C001_270108_R1AB.mxf", "scene one\n"),
    ("main/Old films/cut.txt", "reel list\n"),
    ("spare/.Trashes/note", "old\n"),
    ("card1/C0001.MP4", "market\n"),
    ("notes.txt", "private\n"),
  ]

  scenarios.run(main, autostart: false, settings: ["CARDCLEAR_PROJECT=film"], files: files, () => {
    before = all_files()
    refused = run_command("register Main --disk lacie -d arri")
    expect refused == CommandResult { exit_code: 2, stderr: refused.stderr }
    expect refused.stderr.contains("--not-a-card")
    expect all_files() == before and not main_host().edit_disk(disk => disk.is_folder("film"))

    expect output_of("register Main --disk lacie -d main --not-a-card")
      == "Volume Main is on disk lacie.\n"
    expect output_of("register Spare --disk LaCie -d spare")
      == "Volume Main is on disk lacie.\nVolume Spare is on disk LaCie.\n"
    expect output_of("scan A001 card1") == "Listed A001: 1 file, 7 B.\n"
    expect run_command("plan card1 -d spare --trust-register") == CommandResult {
      exit_code: 1,
      stdout: """
        1. A001: 7 B to copy
          copy A001:C0001.MP4 (7 B) to Spare:cardclear/cards/A001-f63b75d4/C0001.MP4
          These drives are all on disk LaCie. Connect a drive on another disk.

        """,
    }

    expect run_command("copy card1 -d main --trust-register") == CommandResult {
      exit_code: 1,
      stdout: """
          copy A001:C0001.MP4 (7 B) to Main:cardclear/cards/A001-f63b75d4/C0001.MP4
        A001 in card1: KEEP, do not reuse. Unprotected: 1 file, 7 B.
          C0001.MP4: only on disk lacie
          These drives are all on disk lacie. Connect a drive on another disk.

        """,
    }

    expect output_of("register Main --disk seagate -d main")
      == "Volume Spare is on disk LaCie.\nVolume Main is on disk seagate.\n"
    expect output_of("copy card1 -d main -d spare --trust-register") == """
        copy A001:C0001.MP4 (7 B) to Spare:cardclear/cards/A001-f63b75d4/C0001.MP4
      A001 in card1: CLEARED, safe to reuse. 1 file, 7 B, verified on two disks.

      """
  })
}

test "every rule holds through a day of work" (turns: day.Turns) with scenarios {
  set_time_limit(120s)
  scenarios.run(main, autostart: false, settings: ["CARDCLEAR_PROJECT=film"], () => day.play(turns))
}
