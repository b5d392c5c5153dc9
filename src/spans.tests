import ./samples { sample_content }

type Clip = Int where 0 <= it < 5
type Change = join(Clip, Clip) | split(Clip)

fn piece(clip: Int) -> Content { sample_content("{clip}") }

// The model is just the pairs of clips where the second follows the first.
fn chain_through(clip: Int, links: [(Int, Int)]) -> List<Int> {
  var chain: List<Int> = [clip]
  while links.first_where(link => link.1 == chain[0]) is some(earlier) {
    chain.insert(0, earlier.0)
  }

  while links.first_where(link => link.0 == chain.last()) is some(later) { chain.push(later.1) }
  chain
}

test "takes agree with a plain list of links" (changes: List<Change>) {
  var spans = Spans.new(), links = List<(Int, Int)>()
  for change in changes {
    match change {
      :join(before, after) => {
        is_taken = links.any(link => link.0 == before or link.1 == after)
        if is_taken or chain_through(before, links).has(after) {
          expect spans.join(piece(before), piece(after)) fails _
        } else {
          spans.join(piece(before), piece(after))
          links.push((before, after))
        }
      }
      :split(clip) => {
        spans.split(piece(clip))
        links.retain(link => link.1 != clip)
      }
    }
  }

  for clip in 0..5 {
    expect spans.take_of(piece(clip)) == chain_through(clip, links).map(piece)
    expect spans.takes.count(pieces => pieces.has(piece(clip))) <= 1
  }
}
