fn are_same(a: Str, b: Str) -> Bool { Name(a).key == Name(b).key }

test are_same {
  "Émile", "e\u{301}MILE" => true
  "weiß", "WEISS"         => true
  "Émile", "Emile"        => false
  "Işık", "IŞIK"          => false
}

fn lowered(spelling: Str) -> Text { Name(spelling).in_lower_case() }

test lowered {
  "Swell Paper"  => "swell paper"
  "E\u{301}mile" => "émile"
  "ΣΤΑΎΡΟΣ Κ"    => "σταύρος κ"
  "ışık"         => "ışık"
  "Weiß"         => "weiss"
}

test "each name is kept once, in the spelling that sorts first" {
  var seen = Names()
  for spelling in ["bo", "Cy", "Bo", "ann", "cy"] { _ = seen.add(Name(spelling)) }
  expect seen.in_order().map(name => name.spelling) == ["ann", "Bo", "Cy"]
}
