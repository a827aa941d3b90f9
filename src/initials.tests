// A person's initials, in the grid and in their avatar. The team is in leaving_team.tests.
import calls { Edit }
import test_tabs { BrowserTab, css }
import server/scenarios { TestClient }
import ./account { UserName }
import ./leaving_team { team_with_successors }
import ./main { play }

with scenarios, test_tabs

fn rename(person: TestClient, name: UserName) {
  _ = person.send(Server.account.rename(Edit.of(person.send(Server.account.my_name()), name)))
}

// Ann alone can repair Fax, which is the third row, on the first day.
fn cell_and_avatar(tab: BrowserTab) -> List<Text> {
  tab.texts(css("#cell-2-0")) + tab.texts(css(".account"))
}

test "the grid and the avatar both have the first letters of the first and last words" {
  (name, expected): (UserName, Text) = each(
    ("\u{a0}Ann", "A"),
    ("Ann\u{a0}Lee", "AL"),
    ("Ann\u{3000}Lee", "AL"),
    ("Mary Ann Smith", "MS"),
  )
  play(() => {
    ann = team_with_successors().ann
    rename(ann, name)
    expect cell_and_avatar(ann.open_tab("/")) == [expected, expected]
  })
}

test "experts whose first and last words start alike are told apart, with a key" {
  play(() => {
    team = team_with_successors()
    rename(team.ann, "Mary Ann Smith")
    rename(team.bo, "Max Stone")
    tab = team.ann.open_tab("/")
    expect tab.texts(css("#cell-0-1, #cell-2-0")) == ["MSt", "MSm"]
    expect tab.texts(css(".name-key li")) == ["MSm Mary Ann Smith", "MSt Max Stone"]
  })
}
