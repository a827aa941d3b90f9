// The directory of services.
import fields
import icons { Icon }
import extra/data_table { DataTable }
import ../../share/directory { Service }
import ../../src/account
import ../../src/team
import ./layout { Shell }
import ./service_forms { NewServiceDialog }

data Listing { id: Text, name: Text, summary: Text, importance: Text }

Listing is fields.Fields

fn Listing.new(service: Service) -> Listing {
  details = service.details
  Listing {
    id: service.id,
    name: details.name,
    summary: details.summary,
    importance: details.importance.label,
  }
}

view ServicesScreen() at "/services" in Shell {
  live overview = await Server.team.overview()
  live is_manager = await Server.account.is_manager()
  live columns = [
    data_table.column("name", "Service", cell_class: "wrap", also_shows: ["summary"]),
    data_table.column("importance", "Importance", sortable: false, filter: true),
  ]
  live listings = @overview.services.map(service => Listing(service))
  live table = data_table.table(@listings, listing => listing.id, @columns)
  var is_adding = false

  <title>"Services"</title>
  <header>
    <hgroup><h1>"Services"</h1><p>"What the team runs, and who could repair it alone."</p></hgroup>
    if @is_manager {
      <button class="primary" on.click={@is_adding = true}>
        <Icon name={icons.plus}/>"Add a service"
      </button>
    }
  </header>
  <DataTable
    table={@table}
    label="All services"
    empty="No services yet. A manager lists them here."
  >
    view cell(listing, field) {
      match field {
        "name" => <div class="titled">
          <a class="row-link" href="/services/{listing.id}">{listing.name}</a>
          <small>{listing.summary}</small>
        </div>
        else => "{@table.cell_text(listing, field)}"
      }
    }
  </DataTable>
  if @is_adding { <NewServiceDialog on.close={@is_adding = false}/> }
}
