import ./card { Obstacle }
import ./samples { sample_content, sample_file }

fn is_protected_by(copied: Str, disks: List<Text>, obstacles: List<Obstacle> = []) -> Bool {
  card = Reading { files: [sample_file("C0001.MP4", "market")], obstacles }
  judge(card, Map.of_pairs([(sample_content(copied), disks)])).is_protected
}

test is_protected_by {
  "market", ["lacie", "seagate"]          => true
  "market", ["lacie", "lacie", "seagate"] => true
  "market", []                            => false
  "market", ["lacie"]                     => false
  "market", ["lacie", "LaCie "]           => false
  "market", ["ad\u{e9}", "ade\u{301}"]    => false
  "palace", ["lacie", "seagate"]          => false
}

test "a card that's empty or partly unreadable isn't protected" {
  expect not judge(Reading { files: [] }, Map()).is_protected
  expect not is_protected_by("market", ["a", "b"], [Obstacle { path: "CLIP", reason: "denied" }])
}
