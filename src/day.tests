// Plays a drawn day of work through the real commands, and holds each one to NOTES.md's rules. It
// goes by the bytes on the simulated machine, and shares no code with the program.
import server/scenarios {
  CommandResult, main_host, power_loss, remove_file, run_command, write_file,
}

pub type Reader = a | b | c

pub table Volume | disk: Str {
  x              | "lacie"
  x2             | "lacie"
  y              | "seagate"
  z              | "toshiba"
}

// These choose among the clips or the files that there are at the time.
pub type Pick = Int where 0 <= it < 12
pub type Changes = Int where 0 <= it < 80

pub type Event =
  | shoot(Reader, is_wiped: Bool, is_scanned: Bool)
  | join(Pick, Pick)
  | split(Pick)
  | drag(Reader, Volume, Shelf)  // The editor copies a card by hand.
  | damage(Volume, Pick, Damage)
  | cut_power(Changes)  // The next command is a copy that's cut short, and then run again.

pub table Shelf | folder: Str {
  top           | "mine"
  programs      | "cardclear/mine"
  among_cards   | "cardclear/cards/mine"
}

pub type Damage = garble | shorten | delete | move_out | swap(Pick)

pub type Verb = copy_cards | verdict | plan
pub type Cards = both | first | second | third | every_card | no_card
pub type Drives = usual | others | mixed | every_drive | one_disk

table readers_of(cards: Cards) -> List<Reader> {
  :both       => [:a, :b]
  :first      => [:a]
  :second     => [:b]
  :third      => [:c]
  :every_card => [:a, :b, :c]
  :no_card    => []
}

table volumes_of(drives: Drives) -> List<Volume> {
  :usual       => [:x, :y]
  :others      => [:x2, :z]
  :mixed       => [:y, :z]
  :every_drive => [:x, :x2, :y, :z]
  :one_disk    => [:x, :x2]
}

// Something happens, and then the editor runs a command.
pub data Turn { event: Event, verb: Verb, cards: Cards, drives: Drives }
pub type Turns = List<Turn> where 3 <= it.size <= 10

type Files = Map<Text, Text>

fn all_files() -> Files {
  main_host().edit_disk(disk => Map.of_pairs(disk.files.map((path, bytes) => {
    (copy path, bytes.utf8_lossy())
  })))
}

fn below(files: Files, folder: Str) -> Files {
  var found = copy files
  found.retain((path, _) => path.starts_with("{folder}/"))
  found
}

// All that the editor has on a volume.
fn kept_on(files: Files, volume: Volume) -> Files {
  var kept = below(files, volume.name)
  kept.retain((path, _) => not path.contains("/cardclear/partial/"))
  kept
}

fn disks_where(volumes: [Volume], holds: fn(Volume) -> Bool) -> Int {
  Set.of(volumes.filter(holds).map(volume => copy volume.disk)).size
}

fn is_on_two_disks(files: Files, text: Str, volumes: [Volume]) -> Bool {
  disks_where(volumes, volume => kept_on(files, volume).values().has(text)) >= 2
}

// Whether some folder has just these pieces, in this order by name.
fn has_take(files: Files, volume: Volume, pieces: [Text]) -> Bool {
  takes = below(files, "{volume.name}/cardclear/takes")
  takes.keys().any(path => {
    folder = below(takes, path.cut_last('/').0)
    folder.keys().sorted().filter_map(name => copy try folder.get(name)) == pieces
  })
}

data Clip { title: Text, text: Text }

// Whether the editor can import this clip from its card's folder without getting something else,
// and can empty set-aside without losing it.
fn is_kept_well(files: Files, volume: Volume, clip: Clip) -> Bool {
  (card, some(name)) = clip.title.cut(':') else panic("a title is CARD:FILE")
  kept = kept_on(files, volume)
  kept.any((path, text) => text == clip.text and not path.contains("/set-aside/"))
    and kept.all((path, text) => {
      text == clip.text or not path.contains("/cards/{card}-") or not path.ends_with("/{name}")
    })
}

type Day {
  clips_shot: Int = 0,
  listed_cards: List<Files> = [],
  clips: List<Clip> = [],
  links: List<(Text, Text)> = [],
  swapped: Set<Text> = Set(),  // The program needn't look for a copy under other footage's name.
}

pub fn play(turns: [Turn]) {
  main_host().edit_disk(
    disk => for folder in ["a", "b", "c", "x", "x2", "y", "z"] {
      disk.folders[folder] = true
      disk.mount(folder)
    }
  )

  for volume in Volume.all {
    expect run_command("register {volume.name} --disk {volume.disk} -d {volume.name}").exit_code
      == 0
  }

  var day = Day {}
  for reader in Reader.all { day.shoot(reader, is_wiped: true, is_scanned: true) }
  for turn in turns {
    day.live_through(turn.event)
    (readers, volumes) = (readers_of(turn.cards), volumes_of(turn.drives))
    if turn.event is :cut_power(changes) {
      day.interrupt_copy(readers, volumes, changes)
      day.work(:copy_cards, readers, volumes)
    } else {
      day.work(turn.verb, readers, volumes)
    }
  }

  // However the day went, the editor can still finish it.
  for reader in Reader.all { day.scan(reader) }
  day.work(:copy_cards, Reader.all, Volume.all)
}

fn Day.live_through(edit self, event: Event) {
  match event {
    :shoot(reader, is_wiped, is_scanned) => @shoot(reader, is_wiped, is_scanned)
    :join(first, second) => @join(first, second)
    :split(pick) => {
      clip = @clips[pick % @clips.size]
      expect keep_records("split {clip.title}") == 0
      @links.retain(link => link.1 != clip.text)
    }
    :drag(reader, volume, shelf) => for text in below(all_files(), reader.name).values() {
      write_file("{volume.name}/{shelf.folder}/{text}", text)
    }
    :damage(volume, pick, damage) => @damage(volume, pick, damage)
    :cut_power(_) => {}
  }
}

// The cards repeat each other's names, sizes and times.
fn Day.shoot(edit self, reader: Reader, is_wiped: Bool, is_scanned: Bool) {
  if is_wiped {
    for path in below(all_files(), reader.name).keys() { remove_file(path) }
    put("{reader.name}/INDEX.XML", "index")
  }

  for _ in 0..if is_wiped { 2 } else { 1 } {
    @clips_shot += 1
    number = below(all_files(), reader.name).size
    put("{reader.name}/CLIP/C{number}.MP4", "clip {@clips_shot.zero_pad(3)}")
  }

  if is_scanned { @scan(reader) }
}

fn put(path: Str, text: Str) { main_host().edit_disk(disk => disk.files[path] = text.bytes) }

fn Day.scan(edit self, reader: Reader) {
  name = "A{@listed_cards.size}"
  expect keep_records("scan {name} {reader.name}") == 0
  card = below(all_files(), reader.name)
  if @listed_cards.has(card) { return }
  @listed_cards.push(card)
  for path, text in card {
    if path.ends_with(".MP4") { @clips.push(Clip { title: "{name}:{path[2..]}", text }) }
  }
}

fn Day.join(edit self, first: Pick, second: Pick) {
  (before, after) = (@clips[first % @clips.size], @clips[(first + 1 + second) % @clips.size])
  link = (copy before.text, copy after.text)
  is_allowed = @links.has(link)
    or (not @links.any(other => other.0 == link.0 or other.1 == link.1)
      and not @take_of(link.0).has(link.1))
  expect keep_records("join {before.title} {after.title}") == if is_allowed { 0 } else { 2 }
  if is_allowed { @links.push_unique(link) }
}

fn Day.take_of(self, text: Str) -> List<Text> {
  var pieces: List<Text> = [text]
  while @links.first_where(link => link.1 == pieces[0]) is some(link) { pieces.insert(0, link.0) }
  while @links.first_where(link => link.0 == pieces.last()) is some(link) { pieces.push(link.1) }
  pieces
}

// Runs a command that may change nothing but the records, and returns its exit code.
fn keep_records(command: Str) -> Int {
  before = all_files()
  result = run_command(command)
  var after = all_files()
  for path, text in below(before, "film") { after[path] = text }
  after.retain((path, _) => before.has(path) or path != "film/cards.json")
  expect after == before
  result.exit_code
}

fn Day.damage(edit self, volume: Volume, pick: Pick, damage: Damage) {
  files = below(kept_on(all_files(), volume), "{volume.name}/cardclear").entry_list()
  if files.is_empty() { return }
  file = files.sorted_by(entry => entry.key[..])[pick % files.size]
  match damage {
    :garble => put(file.key, "?{file.value[min(1, file.value.size)..]}")
    :shorten => put(file.key, file.value[..file.value.size / 2])
    :delete => remove_file(file.key)
    :move_out => {
      remove_file(file.key)
      put("{volume.name}/selects/{file.value}.mp4", file.value)
    }
    :swap(other_pick) => {
      other = files[other_pick % files.size]
      put(file.key, other.value)
      put(other.key, file.value)
      @swapped.extend([file.key, other.key])
    }
  }
}

fn command_line(verb: Verb, readers: [Reader], volumes: [Volume]) -> Text {
  words = readers.map(reader => "{reader.name}") + volumes.map(volume => "-d {volume.name}")
  "{if verb is :copy_cards { "copy" } else { verb.name }} {words.join(" ")}"
}

fn Day.interrupt_copy(self, readers: [Reader], volumes: [Volume], changes: Changes) {
  before = all_files()
  main_host().edit_disk(disk => disk.power_loss_after = changes)
  result = run_command(command_line(:copy_cards, readers, volumes))
  power_loss()
  main_host().edit_disk(disk => disk.power_loss_after = -1)
  after = all_files()
  expect_no_harm(before, after, volumes)
  for reader in readers {
    if is_cleared(result, reader) { expect unprotected(after, reader, volumes).is_empty() }
  }
}

fn Day.work(self, verb: Verb, readers: [Reader], volumes: [Volume]) {
  before = all_files()
  result = run_command(command_line(verb, readers, volumes))
  after = all_files()
  expect_no_harm(before, after, volumes)
  if verb is not :copy_cards { expect after == before }  // Rule 7

  are_listed = readers.all(reader => @listed_cards.has(below(before, reader.name)))
  if result.exit_code == 2 {
    expect not are_listed and verb is not :verdict and after == before
    expect result.stderr.contains("scan it first") and result.stdout == ""
    return
  }

  if verb is not :verdict {
    cards = if readers.is_empty() { @listed_cards.size } else { readers.size }
    expect_true_advice(result, cards, volumes)
  }

  cleared = readers.filter(reader => is_cleared(result, reader))
  expect result.stdout.count("CLEARED") == cleared.size
  if verb is :plan {
    expect cleared.is_empty()
    if result.exit_code == 0 { @expect_all_at_hand(readers, volumes, before) }
    return
  }

  for reader in readers { @expect_verdict(result, reader, after, volumes, verb) }
  if readers.is_empty() {
    expect result.exit_code is 1 | 3
  } else if verb is :verdict {
    expect result.exit_code == if cleared == readers { 0 } else { 1 }
  }

  if verb is :copy_cards and are_listed {
    @expect_finished(result, readers, volumes, before, after)
  }
}

// These drives never fill up, so all that they can lack is a second disk.
fn expect_true_advice(result: CommandResult, cards: Size, volumes: [Volume]) {
  advice = result.stdout.lines().filter(line => line.contains("Connect "))
  if disks_where(volumes, _ => true) >= 2 {
    expect advice.is_empty()
    return
  }

  one_disk = "  These drives are all on disk {volumes[0].disk}. Connect a drive on another disk."
  expect advice.size == cards and advice.all(line => line == one_disk)
}

// A preview says that all is well only if a copy could protect everything.
fn Day.expect_all_at_hand(self, readers: [Reader], volumes: [Volume], files: Files) {
  on_cards = readers.flat_map(reader => below(files, reader.name).values())
  at_hand = on_cards + volumes.flat_map(volume => kept_on(files, volume).values())
  wanted = if readers.is_empty() { @listed_cards.flat_map(card => card.values()) } else { on_cards }
  expect disks_where(volumes, _ => true) >= 2
  for text in wanted { expect @take_of(text).all(piece => at_hand.has(piece)) }
}

// Rules 3, 5 and 6.
fn expect_no_harm(before: Files, after: Files, volumes: [Volume]) {
  for path in before.keys() + after.keys() {
    is_programs = volumes.any(volume => path.starts_with("{volume.name}/cardclear/"))
      and not path.contains("/mine/")
    if not is_programs { expect after.get(path) == before.get(path) }
  }

  for volume in volumes {
    (had, has) = (kept_on(before, volume).values(), kept_on(after, volume).values())
    for text in had {
      expect has.count(other => other == text) >= had.count(other => other == text)
    }

    // So no new file is half of one.
    for text in has { expect before.values().has(text) }
  }
}

fn is_cleared(result: CommandResult, reader: Reader) -> Bool {
  result.stdout.contains(" in {reader.name}: CLEARED")
}

fn unprotected(files: Files, reader: Reader, volumes: [Volume]) -> List<Text> {
  below(files, reader.name).filter_map((path, text) => {
    if is_on_two_disks(files, text, volumes) { none } else { copy path[2..] }
  })
}

fn Day.findable(self, files: Files) -> Files {
  var found = copy files
  found.retain((path, _) => not @swapped.has(path))
  found
}

// Rules 1 and 2.
fn Day.expect_verdict(
  self,
  result: CommandResult,
  reader: Reader,
  files: Files,
  volumes: [Volume],
  verb: Verb,
) {
  lines = result.stdout.lines()
  heading = lines.find_where(line => line.contains(" in {reader.name}: ")) else panic("no verdict")
  var named = List<Text>()
  for line in lines[heading + 1..] {
    if not line.contains(": only on disk") and not line.ends_with(": no verified copy") { break }
    named.push(line.trim().cut(':').0)
  }

  expect is_cleared(result, reader) == named.is_empty()
  for path in unprotected(files, reader, volumes) { expect named.has(path) }

  // A copy may go on to protect a file after this card's verdict.
  if verb is :verdict {
    for path in named {
      expect unprotected(@findable(files), reader, volumes).has(path)
    }
  }
}

// Rules 4 and 5.
fn Day.expect_finished(
  self,
  result: CommandResult,
  readers: [Reader],
  volumes: [Volume],
  before: Files,
  after: Files,
) {
  on_cards = readers.flat_map(reader => below(before, reader.name).values())
  wanted = if readers.is_empty() { @clips.map(clip => clip.text) } else { on_cards }
  takes = wanted.map(text => @take_of(text)).filter(pieces => pieces.size > 1)
  are_whole =
    takes.all(pieces => disks_where(volumes, volume => has_take(after, volume, pieces)) >= 2)
  has_two_disks = disks_where(volumes, _ => true) >= 2
  for reader in readers { expect is_cleared(result, reader) == has_two_disks }

  for text in on_cards {
    clip = @clips.first_where(listed => listed.text == text) else continue
    if has_two_disks and @take_of(text).size == 1 {
      expect disks_where(volumes, volume => is_kept_well(after, volume, clip)) >= 2
    }
  }

  at_hand = on_cards + volumes.flat_map(volume => kept_on(@findable(before), volume).values())
  if has_two_disks and takes.all(pieces => pieces.all(piece => at_hand.has(piece))) {
    expect are_whole
  }

  if not readers.is_empty() {
    expect result.exit_code == if has_two_disks and are_whole { 0 } else { 1 }
  } else if result.exit_code == 3 {
    expect are_whole and wanted.all(text => is_on_two_disks(after, text, volumes))
  }
}
