fn is_next_piece(before: Str, after: Str) -> Bool {
  piece_number(before) is some(first)
    and piece_number(after) is some(second)
    and second.follows(first)
}

test is_next_piece {
  "A.RDC/A001_C002_0107AB_009.R3D", "B.RDC/A001_C002_0107AB_010.R3D" => true
  "A001_C002_0107AB_001.R3D", "A001_C003_0107XY_002.R3D" => false
  "GX010123.MP4", "GX020123.MP4"                         => true
  "GX010123.MP4", "GX010124.MP4"                         => false
  "GX010123.THM", "GX020123.THM"                         => false
  "GOPR0123.MP4", "GP010123.MP4"                         => true
  "GP010123.MP4", "GP020123.MP4"                         => true
  "AA001201.MXF", "AA001202.MXF"                         => true
  "CONTENTS/CLIPS001/AA0012/AA001201.MXF", "CONTENTS/CLIPS001/AA0012/AA001202.MXF" => true
  "AA001201.MXF", "AA001302.MXF"                         => false
  "Clip0001.MXF", "Clip0002.MXF"                         => false
  "C0001.MP4", "C0002.MP4"                               => false
  "._C2_001.R3D", "._C2_002.R3D"                         => false
  "Gé01234.MP4", "Gé02234.MP4"                           => false
}

test is_card_top {
  ["DCIM", "MISC"]                   => true
  ["dcim"]                           => true
  ["PRIVATE", "SONY"]                => true
  ["A001_0107AB.RDM", "digital_magazine.bin"] => true
  ["A001_01071200_C001.braw", "Proxy", "C001.sidecar"] => true
  [".Trashes", "A001_C001.mov", "A001_C002.mov", "film"] => true
  ["private", "Contents", "Users"]   => false
  ["Invoices", "film", "poster.jpg"] => false
  ["card1"]                          => false
  []                                 => false
}
