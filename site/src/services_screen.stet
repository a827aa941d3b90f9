// The directory of services.
import fields
import icons { Icon }
import time { Date }
import extra/data_table { DataTable, FilterOption }
import ../../share/coverage { Outlook }
import ../../share/days
import ../../share/directory { Importance }
import ../../src/account
import ../../src/team
import ./badges { ExpertsBadge }
import ./layout { Shell }
import ./service_forms { NewServiceDialog }
import ./today
import ./words

const weeks_searched = 12

data Listing {
  id: Text,
  name: Text,
  summary: Text,
  importance: Importance,
  expert_count: Int,
  experts: Text,
  next_gap: Date?,
}

Listing is fields.Fields

fn Listing.new(row: Outlook, date: Date) -> Listing {
  details = row.service.details
  experts = row.experts.filter(expert => not expert.is_gone(date))
  Listing {
    id: row.service.id,
    name: details.name,
    summary: details.summary,
    importance: details.importance,
    expert_count: experts.size,
    experts: words.names(experts),
    next_gap: row.gaps().first()?.first,
  }
}

view ServicesScreen() at "/services" in Shell {
  live overview = await Server.team.overview()
  live is_manager = await Server.account.is_manager()
  live columns = [
    data_table.column("name", "Service", cell_class: "wrap", also_shows: ["summary"]),
    data_table.column("importance", "Importance", options: Importance.all.map(it => FilterOption {
      value: it.name,
      label: it.label,
    })),
    data_table.column("experts", "Who can repair it", sortable: false, cell_class: "wrap"),
    data_table.column("next_gap", "Next gap"),
  ]
  live date = today.date(@overview)
  live rows = coverage.outlooks(@overview, days.weeks_from(@date, weeks_searched))
  live listings = @rows.map(row => Listing(row, @date))
  live table = data_table.table(@listings, listing => listing.id, @columns)
  var is_adding = false

  <title>"Services"</title>
  <header>
    <hgroup><h1>"Services"</h1><p>"What the team runs, and who could repair it alone."</p></hgroup>
    if @is_manager {
      <button class="primary" on.click={@is_adding = true}>
        <Icon name={icons.plus}/>"Add a service"
      </button>
    }
  </header>
  <DataTable
    table={@table}
    label="All services"
    empty="No services yet. A manager lists them here."
  >
    view cell(listing, field) {
      <ServiceCell listing={listing} field={field} date={@date}/>
    }
  </DataTable>
  if @is_adding { <NewServiceDialog on.close={@is_adding = false}/> }
}

view ServiceCell(listing: Listing, field: Str, date: Date) {
  match field {
    "name" => <div class="titled">
      <a class="row-link" href="/services/{listing.id}">{listing.name}</a>
      <small>{listing.summary}</small>
    </div>
    "importance" => "{listing.importance.label}"
    "experts" => match listing.expert_count {
      0 => <ExpertsBadge count={0}>"Nobody"</ExpertsBadge>
      1 => <ExpertsBadge count={1}>"Only {listing.experts}"</ExpertsBadge>
      else => "{listing.experts}"
    }
    else => match listing.next_gap {
      some(day) if day == date => <span class="badge danger">"Now"</span>
      some(day) => <span class="danger">{words.day(day)}</span>
      none => <span class="muted">"None in {weeks_searched} weeks"</span>
    }
  }
}
