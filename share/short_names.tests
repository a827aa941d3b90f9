fn shorts(names: [Str]) -> List<Text> {
  people = List.filled_by(names.size, i => Member { id: "{i}", name: names[i], time_off: [] })
  for_team(people).values()
}

expect shorts([]).is_empty()
expect shorts(["Ann Lee", "bo", "Alex", "Cy de Vries"]) == ["AL", "B", "A", "CV"]
expect shorts(["\u{200b}Ann\u{200b}Lee"]) == ["AL"]
expect shorts(["Alex Liu", "Ann Lee", "Bo"]) == ["AlL", "AnL", "B"]
expect shorts(["Ann Lee", "Ann Liu"]) == ["ALe", "ALi"]
expect shorts(["Andy", "Ann", "Bea", "Bo"]) == ["And", "Ann", "Be", "Bo"]

test "a longer form never takes someone's initials, or differs from them only in case" {
  expect shorts(["Alex", "Amy", "Ann Lee"]) == ["Ale", "Am", "AL"]
  expect shorts(["Anna", "Anne", "Admin 2"]) == ["A1", "A3", "A2"]
}

test "namesakes that were saved by an earlier release are numbered" {
  expect shorts(["Ann Lee", "Ann Lee", "ann lee"]) == ["AL1", "AL2", "AL3"]
}

type Piece = Int where 0 <= it < 8

test "however alike the names are, no two people read the same" (spellings: List<List<Piece>>) {
  pieces: [Str] = ["A", "a", "l", "L", " ", " 1", "é", "e\u{301}"]
  names = spellings.map(spelling => "A" + spelling.map(piece => pieces[piece]).join(""))
  read_as = shorts(names.map(name => name[..])).map(short => unicode.nfc(unicode.lower(short)))
  expect Set.of(read_as).size == names.size
}
