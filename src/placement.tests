import ./samples { sample_bundle, sample_content }

fn targets_of(bundles: [Bundle], targets: [Target]) -> List<List<Size>> {
  var placement = Placement(targets)
  card = List.filled_by(bundles.size, at => Size(at))
  _ = placement.place(card, bundles, targets)
  card.filter_map(at => placement.chosen.get(at)?.sorted())
}

test "two partitions of one disk get one copy between them" {
  roomy = Target { disk: "lacie", free: 900 }
  expect targets_of([sample_bundle(["abc"])], [roomy, roomy]) == [[0]]
  expect targets_of([sample_bundle(["abc"])], [roomy, roomy, Target { disk: "wd", free: 3 }])
    == [[0, 2]]
}

test "a card is spread over volumes if it has to be, but a take isn't" {
  targets = [
    Target { disk: "a", free: 10 },
    Target { disk: "a", free: 6 },
    Target { disk: "b", free: 16 },
  ]
  clips = ["666666", "55555", "fives"]
  expect targets_of(clips.map(clip => sample_bundle([clip])), targets) == [[1, 2], [0, 2], [0, 2]]
  expect targets_of([sample_bundle(clips)], targets) == [[2]]
}

test "a take goes where its first piece is" {
  copies: Map<Content, List<Text>> =
    Map.of_pairs([(sample_content("abc"), ["cardclear/cards/A/abc"])])
  targets = [
    Target { disk: "a", free: 90 },
    Target { disk: "b", free: 80 },
    Target { disk: "c", free: 2, copies },
  ]
  expect targets_of([sample_bundle(["abc", "de"])], targets) == [[0, 2]]
}
