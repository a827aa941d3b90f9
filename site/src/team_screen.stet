// The directory of people, with what rests on each of them.
import fields
import icons { Icon }
import extra/data_table { DataTable }
import ../../share/directory { Directory, Member }
import ../../src/account
import ../../src/team
import ./layout { Shell }
import ./person_avatar { Avatar }
import ./today
import ./words

data Listing { id: Text, name: Text, knows: Text, knows_alone: Text, next_away: Text }

Listing is fields.Fields

fn listing_for(member: Member, overview: Directory) -> Listing {
  known = overview.services.filter(service => service.has_expert(member.id))
  known_alone = known.filter(service => {
    overview.experts_in(service).all(it => it.id == member.id or it.is_gone(today.date(overview)))
  })

  Listing {
    id: member.id,
    name: member.name,
    knows: known.map(service => service.details.name).join(", "),
    knows_alone: known_alone.map(service => service.details.name).join(", "),
    next_away: member.time_off_from(today.date(overview))
        .first()
        .map(span => words.span_and_length(span, today.date(overview)))
      else "",
  }
}

view TeamScreen() at "/team" in Shell {
  live overview = await Server.team.overview()
  live is_manager = await Server.account.is_manager()
  live columns = [
    data_table.column("name", "Name"),
    data_table.column("knows", "Can repair", sortable: false, cell_class: "wrap"),
    data_table.column("knows_alone", "Nobody else knows", cell_class: "wrap"),
    data_table.column("next_away", "Next away", sortable: false),
  ]
  live listings = @overview.members.map(member => listing_for(member, @overview))
  live table = data_table.table(@listings, listing => listing.id, @columns)

  <title>"Team"</title>
  <header>
    <hgroup>
      <h1>"Team"</h1><p>"What each person could repair, and what rests on them alone."</p>
    </hgroup>
    if @is_manager {
      <a class="button" href="/team/accounts"><Icon name={icons.user_plus}/>"Invite and manage"</a>
    }
  </header>
  <Leavers overview={@overview} is_manager={@is_manager}/>
  <DataTable table={@table} label="Everyone on the team">
    view cell(listing, field) {
      match field {
        "name" => <span class="person"><Avatar name={listing.name}/><b>{listing.name}</b></span>
        "knows_alone" => <span class="warning">{listing.knows_alone}</span>
        else => "{@table.cell_text(listing, field)}"
      }
    }
  </DataTable>
}

view Leavers(overview: Directory, is_manager: Bool) {
  live date = today.date(overview)
  live leavers = overview.members
    .filter_map(member => member.last_day.map(day => (day, copy member)))
    .sorted_by(((day, _)) => day)

  if @leavers.is_empty() { return }

  for (day, leaver) in @leavers if is_manager and leaver.is_gone(@date) key leaver.id {
    <div class="alert warning reminder">
      <div>
        <span>
          "{leaver.name}'s last day was {words.single_day(day, @date)}, and they can still sign in."
        </span>
        " " <a href="/team/accounts">"Mark {leaver.name} as having left"</a>
      </div>
    </div>
  }
  <section id="leaving">
    <h2>"Who's leaving"</h2>
    <ul class="list">
      for (day, leaver) in @leavers key leaver.id {
        <li>
          <Avatar name={leaver.name}/>
          <div class="titled">
            <span>{leaver.name}</span><small>"Last day {words.single_day(day, @date)}"</small>
          </div>
          <a
            class="button small"
            href="/team/handovers/{leaver.id}"
            aria-label="{leaver.name}'s handover"
          >
            "Handover"
          </a>
        </li>
      }
    </ul>
  </section>
}
