test tidy {
  ""                          => ""
  " \u{200b} "                => ""
  "\tbasalt \u{a0} dike "     => "basalt dike"
  "basalt \u{200b} dike"      => "basalt dike"
  "basalt\u{2800}dike"        => "basalt dike"
  "basalt\u{3164}dike"        => "basalt dike"
  "sand\u{ad}stone\u{fffc}"   => "sandstone"
  "gre\u{200d}\u{300}s"       => "gr\u{e8}s"
  "Сланец 砂岩\u{fe00} No. 2" => "Сланец 砂岩 No. 2"
}

// Characters that are dropped, merged or joined to a neighbor.
const tricky = "e \t\u{a0}\u{200b}\u{feff}\u{34f}\u{300}\u{323}\u{1100}\u{1161}\u{3164}".char_list()

test "a name that's copied from a report is the same name" (picks: List<u8>) {
  name = tidy(picks.map(pick => "{tricky[Int(pick) % tricky.size]}").join(""))
  expect tidy(name) == name
}
