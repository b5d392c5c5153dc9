// Which clips are pieces of one take, and in what order. A piece is known by its content, so it
// doesn't matter how many cards use its name.
import json { Json }
import ./content { Content }

pub table JoinProblem | reason: Str {
  same_take           | "they're in the same take already"
  has_next            | "another piece already follows the first"
  has_previous        | "the second already follows another piece"
}

// A clip that isn't in any of these is a take by itself.
pub type Spans { pub readonly takes: List<List<Content>> = [] }

pub Spans is Json

pub fn Spans.new() -> Spans { Spans {} }

pub fn Spans.take_of(self, piece: Content) -> List<Content> {
  claim result.has(piece)
  claim if @takes.any(pieces => pieces.has(piece)) { @takes.has(result) } else { result == [piece] }

  for pieces in @takes {
    if pieces.has(piece) { return pieces }
  }

  [piece]
}

pub fn Spans.follows(self, before: Content, after: Content) -> Bool {
  pieces = @take_of(before)
  pieces.find(before) is some(at) and pieces.get(at + 1) == after
}

// Makes one take of the one that ends with `before` and the one that starts with `after`.
pub fn Spans.join(edit self, before: Content, after: Content) {
  // Both takes keep all of their pieces in order, and no other take is disturbed.
  claim if succeeds {
    any pieces in @takes {
      pieces == (old self).take_of(before) + (old self).take_of(after)
    }
  }

  claim every pieces in old @takes {
    pieces.has(before) or pieces.has(after) or @takes.has(pieces)
  }

  claim if fails { @takes == old @takes }

  // The end of one take can always be joined to the start of another.
  claim succeeds
    == ((old self).take_of(before).last() == before
      and (old self).take_of(after).first() == after
      and not (old self).take_of(before).has(after))

  (first, second) = (@take_of(before), @take_of(after))
  if first.has(after) { fail JoinProblem.same_take }
  if first.last() != before { fail JoinProblem.has_next }
  if second.first() != after { fail JoinProblem.has_previous }
  @takes.retain(pieces => not pieces.has(before) and not pieces.has(after))
  @takes.push(first + second)
}

// Makes this piece the start of a take.
pub fn Spans.split(edit self, piece: Content) {
  // Both halves keep their pieces in order, and no other take is disturbed.
  spec whole = (old self).take_of(piece)
  claim whole.find(piece) is some(at)
    and (at <= 1 or @takes.has(whole[..at]))
    and (whole.size - at <= 1 or @takes.has(whole[at..]))

  claim every pieces in old @takes { pieces.has(piece) or @takes.has(pieces) }

  pieces = @take_of(piece)
  at = pieces.find(piece) else panic("a piece is in its own take")
  @takes.retain(other => other != pieces)
  if at > 1 { @takes.push(pieces[..at]) }
  if pieces.size - at > 1 { @takes.push(pieces[at..]) }
}
