fn kept(kind: Kind) -> Text {
  var latest = Latest.of_each(kind)
  for line, text in ["1.0", "1.1", "(a)", "1.2", "b."] {
    (number, _) = numbering.split_number(text) else panic("not a number")
    latest.note(number, line)
  }

  latest.numbers().map(number => number.written).join(" ")
}

test kept {
  :style  => "1.2 b."
  :series => "(a) 1.2 b."
  :rank   => "1.0 (a) 1.2 b."
}
