// The commands that show and correct takes.
import ./cameras { piece_number }
import ./layout { lay_out }
import ./project { change_catalog, load_catalog }
import ./refusal { Refusal }
import ./report { say, size_text }
import ./status { Status }

pub fn show(project: Path) -> Status {
  for bundle in lay_out(load_catalog(project)) {
    size = size_text(bundle.size())
    match bundle.kind {
      :sidecar => continue
      :clip => say("{bundle.items[0].title()}, {size}")
      :spanned_take => {
        say("{bundle.items[0].title()}, {size} in {bundle.items.size} pieces")
        for at, item in bundle.items { say("  {at + 1}. {item.title()}") }
      }
    }

    if piece_number(bundle.items[0].path) is some(number) and number.piece > 1 {
      say("  By its name it starts at piece {number.piece}. The piece before hasn't been joined.")
    }
  }

  :done
}

pub fn join(project: Path, clips: [Text]) -> Status {
  change_catalog(
    project,
    catalog => for at in 1..clips.size {
      (before, after) = (catalog.find_clip(clips[at - 1]), catalog.find_clip(clips[at]))
      if before.size == 0 or after.size == 0 {
        fail Refusal("can't join {clips[at - 1]} and {clips[at]}: an empty file isn't a piece")
      }

      if catalog.spans.follows(before, after) { continue }
      catalog.spans.join(before, after) catch problem {
        fail Refusal("can't join {clips[at - 1]} and {clips[at]}: {problem.reason}")
      }
    },
  )

  say("Joined. The next copy will put the pieces together.")
  :done
}

pub fn split(project: Path, clip: Str) -> Status {
  change_catalog(project, catalog => catalog.spans.split(catalog.find_clip(clip)))
  say("{clip} now starts a take.")
  :done
}
