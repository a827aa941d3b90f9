// A person's initials, in the grid and in their avatar. The team is in leaving_team.tests.
import test_tabs { BrowserTab, css }
import unicode
import server/scenarios
import ./account { UserName }
import ./helpers/leaving_team { team_with_successors }
import ./helpers/users { rename }
import ./main { play }

with scenarios, test_tabs

// Ann alone can repair Fax, which is the third row, on the first day.
fn cell_and_avatar(tab: BrowserTab) -> List<Text> {
  tab.texts(css("#cell-2-0")) + tab.texts(css(".account"))
}

test "the grid and the avatar both have the first letters of the first and last words" {
  (name, expected): (UserName, Text) = each(
    ("\u{a0}Ann", "A"),
    ("Ann\u{a0}Lee", "AL"),
    ("Ann\u{3000}Lee", "AL"),
    ("Mary Ann Smith", "MS"),
  )
  play(() => {
    ann = team_with_successors().ann
    rename(ann, name)
    expect cell_and_avatar(ann.open_tab("/")) == [expected, expected]
  })
}

test "experts whose first and last words start alike are told apart, with a key" {
  play(() => {
    team = team_with_successors()
    rename(team.ann, "Mary Ann Smith")
    rename(team.bo, "Max Stone")
    tab = team.ann.open_tab("/")
    expect tab.texts(css("#cell-0-1, #cell-2-0")) == ["MSt", "MSm"]
    expect tab.texts(css(".name-key li")) == ["MSm Mary Ann Smith", "MSt Max Stone"]
  })
}

const words: [Str] = ["Ann", "van", "Élise", "O’Neil-Díaz", "太郎"]
const first_letters: [Str] = ["A", "V", "É", "O", "太"]

const spaces: [Str] = [
  " ", "  ", "\t", "\n", "\u{85}", "\u{a0}", "\u{1680}", "\u{2003}", "\u{2007}", "\u{2009}",
  "\u{2028}", "\u{202f}", "\u{205f}", "\u{3000}", "\u{feff}", " \u{a0}",
]

// Both are positions in the lists above.
type Word = Int where 0 <= it < 5
type Space = Int where 0 <= it < 16

// Each further word comes after its space.
type MoreWords = List<(Space, Word)> where it.size <= 3

test "however a name is spaced, its initials are right in the grid and in every avatar" (
  before: Space?,
  first: Word,
  more: MoreWords,
  after: Space?,
) {
  set_time_limit(3m)
  rest = more.map(((space, word)) => "{spaces[space]}{words[word]}").join("")
  name = "{before.map(it => spaces[it]) else ""}{words[first]}{rest}{after.map(it => spaces[it]) else ""}"
  expected = "{first_letters[first]}{more.last().map(it => first_letters[it.1]) else ""}"
  play(() => {
    team = team_with_successors()
    rename(team.ann, name)

    // The look draws an avatar in capitals.
    expect cell_and_avatar(team.ann.open_tab("/")).map(it => unicode.upper(it))
      == [expected, expected]
    tab = team.bo.open_tab("/")
    for address in ["/team", "/time-off", "/services/{team.fax}"] {
      tab.visit(address)
      avatars = tab.texts(css(".avatar")).map(it => unicode.upper(it))
      expect Set.of(avatars.filter(it => it is not "B" | "C" | "D" | "M")).into_list() == [expected]
    }
  })
}
