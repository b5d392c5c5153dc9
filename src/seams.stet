// Reconstructs takes from what the cameras left on the cards. A seam is where one piece ends and
// the next begins.
import ./cameras { PieceNumber, piece_number }
import ./card { CardFile }
import ./catalog { Catalog }
import ./content { Content }

// Numbers and clocks repeat from day to day, so two pieces also have to be this close in time.
const max_time_apart = 6h

// `card` is the position of the first listing that has the clip.
data Clip { card: Size, title: Text, file: CardFile, number: PieceNumber? }

// Two positions in a list of clips.
data Seam { before: Size, after: Size }

// One clip seems to continue another. They aren't joined if that's in doubt.
pub data Finding { before: Text, after: Text, is_joined: Bool }

// Joins the newest card's clips to each other and to those of earlier cards. Seams between older
// clips are left alone, so what the editor has joined or split stays that way.
pub fn join_newest_card(edit catalog: Catalog) -> List<Finding> {
  clips = marked_clips(catalog)
  seams = likely_seams(clips)
  newest = catalog.listings.size - 1
  var findings = List<Finding>()
  for seam in seams {
    (before, after) = (clips[seam.before], clips[seam.after])
    if before.card != newest and after.card != newest { continue }
    var is_joined =
      seams.count(rival => rival.before == seam.before or rival.after == seam.after) == 1
    if is_joined {
      // This fails if the editor has joined either of them to something else.
      catalog.spans.join(before.file.content, after.file.content) catch _ { is_joined = false }
    }

    findings.push(Finding { before: before.title, after: after.title, is_joined })
  }

  findings
}

fn marked_clips(catalog: Catalog) -> List<Clip> {
  var clips = List<Clip>(), seen = Set<Content>()
  for card, listing in catalog.listings {
    for file in listing.files {
      number = piece_number(file.path)
      if number is none and file.clock is none { continue }
      if file.content.size > 0 and seen.add(file.content) {
        clips.push(Clip { card, title: "{listing.name}:{file.path}", file, number })
      }
    }
  }

  clips
}

// A piece that continues on its own card doesn't also continue on another.
fn likely_seams(clips: [Clip]) -> List<Seam> {
  var within = List<Seam>(), across = List<Seam>()
  for before, first in clips {
    for after, second in clips {
      if not continues(first, second) { continue }
      seam = Seam { before, after }
      if first.card == second.card { within.push(seam) } else { across.push(seam) }
    }
  }

  continued = Set.of(within.map(seam => seam.before))
  continuing = Set.of(within.map(seam => seam.after))
  within + across.filter(seam => not continued.has(seam.before) and not continuing.has(seam.after))
}

fn continues(before: Clip, after: Clip) -> Bool {
  by_number = before.number is some(earlier) and after.number?.follows(earlier) == true
  by_clock = before.file.clock is some(ending) and after.file.clock?.follows(ending) == true
  if not by_number and not by_clock { return false }
  (first, second) = (before.file.modified.moment(), after.file.modified.moment())
  max(first, second) - min(first, second) <= max_time_apart
}
