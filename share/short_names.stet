// What each person is called in a cell of the grid, which has room for about three letters.
import unicode
import ./directory { Member }

// Any kind of space separates words. An earlier release may have saved a name with a zero-width
// one.
pub fn words_in(name: Str) -> List<Text> {
  unicode.words(name.replace("\u{200b}", " ")).map(word => Text(word))
}

pub fn initials(name: Str) -> Text { shortened(name, [1, 1]) }

// Returns a short name for each person's id. It's their initials, unless someone else has those.
pub fn for_team(people: [Member]) -> Map<Text, Text> {
  claim every person in people { result.has(person.id) }

  // No two people read the same, even if case is ignored.
  claim every id, short in result {
    every other_id, other in result {
      id == other_id or unicode.name_key(short) != unicode.name_key(other)
    }
  }

  with_initials = tally(people.map(person => initials(person.name)))
  sharers = people.filter(person => with_initials[unicode.name_key(initials(person.name))] > 1)
  with_form = tally(sharers.flat_map(person => longer_forms(person.name)))
  var chosen = Map<Text, Text>(), taken = Set<Text>()
  for person in people {
    invariant every _, short in chosen { taken.has(unicode.name_key(short)) }

    letters = initials(person.name)
    var short = copy letters, number = 0
    if with_initials[unicode.name_key(letters)] > 1 {
      short = longer_forms(person.name).first_where(form => {
        with_form[unicode.name_key(form)] == 1 and not with_initials.has(unicode.name_key(form))
      }) else letters
    }

    // Initials are only for someone who alone has them, so "A2" is left for "Admin 2".
    while taken.has(unicode.name_key(short))
        or (with_initials.get(unicode.name_key(short)) is some(count)
          and (count > 1 or short != letters)) {
      number += 1
      short = "{letters}{number}"
    }

    taken.add(unicode.name_key(short))
    chosen[person.id] = short
  }

  chosen
}

// For Ann Lee, these are "AnL", "ALe" and "Ann".
fn longer_forms(name: Str) -> List<Text> {
  all = [shortened(name, [2, 1]), shortened(name, [1, 2]), shortened(name, [3])]
  Set.of(all).into_list()
}

// `counts` says how many letters to keep of the first word, and of the last.
fn shortened(name: Str, counts: [Int]) -> Text {
  var words = words_in(name), letters = ""
  if words.size > 2 { words.remove_range(1, words.size - 1) }
  for i, word in words {
    count = counts.get(i) else break
    for at, letter in word.chars.list() {
      if at == count { break }
      if at == 0 { letters.add(unicode.upper("{letter}")) } else { letters.push_char(letter) }
    }
  }

  letters
}

fn tally(texts: [Text]) -> Map<Text, Int> {
  var counts = Map<Text, Int>()
  for text in texts { counts.get_or_insert(unicode.name_key(text), 0) += 1 }
  counts
}
