// One service, and the people who know it.
import calls
import icons { Icon }
import router
import widgets/dialog
import ../../share/coverage
import ../../share/days
import ../../share/directory { Directory, Service }
import ../../src/account
import ../../src/services
import ../../src/team
import ./badges { ImportanceBadge, StageBadge }
import ./claim_views { ClaimRow, VolunteerButtons }
import ./grid { Grid, Legend }
import ./layout { Shell }
import ./service_forms { EditServiceDialog }
import ./today

view ServiceScreen(id: Text) at "/services/{id}" in Shell {
  live overview = await Server.team.overview()
  live is_manager = await Server.account.is_manager()

  if @overview.services.first_where(it => it.id == id) is some(service) {
    <title>{service.details.name}</title>
    <ServiceHeader service={service} is_manager={@is_manager}/>
    <ComingWeeks overview={@overview} service={service}/>
    <WhoKnowsIt service={service} my_id={@overview.my_id}/>
  } else {
    <h1>"That service isn't listed"</h1>
    <p>"It may have been removed. " <a href="/services">"See all services"</a></p>
  }
}

view ServiceHeader(service: Service, is_manager: Bool) {
  live details = service.details
  live decision = calls.deciding_on(service.version())
  var is_editing = false

  action remove() {
    skip if running

    detail = "It has {service.claims.size.with_noun("claim", "claims")}, which will go too. This can't be undone."
    if await dialog.confirm(
      "Remove {@details.name}?",
      detail,
      accept: "Remove it",
      is_destructive: true,
    ) {
      await Server.services.remove(@decision.seen)
      router.push("/services")
    }
  }

  <header>
    <hgroup>
      <h1>{@details.name} " " <ImportanceBadge importance={@details.importance}/></h1>
      <p>{@details.summary}</p>
    </hgroup>
    if @details.runbook is some(runbook) and safe_href(runbook) is some(link) {
      <a class="button" href={link} target="_blank" rel="noreferrer">
        <Icon name={icons.book_open}/>"Runbook"
      </a>
    }
    if is_manager {
      <button class="ghost" on.click={@is_editing = true}><Icon name={icons.pencil}/>"Edit"</button>
      <button class="ghost" on.click={remove()}><Icon name={icons.trash}/>"Remove"</button>
    }
  </header>
  if @is_editing {
    <EditServiceDialog key={service.id} service={service} on.close={@is_editing = false}/>
  }
}

view ComingWeeks(overview: Directory, service: Service) {
  live date = today.date(overview)
  live dates = days.weeks_from(@date, 4)
  live row = coverage.outlook(overview, service, @dates)

  <section>
    <header><h2>"The next four weeks"</h2><Legend/></header>
    <Grid
      rows={[@row]}
      dates={@dates}
      people={@row.experts}
      all_experts={overview.all_experts()}
      today={@date}
    />
  </section>
}

view WhoKnowsIt(service: Service, my_id: Str) {
  <section id="claims">
    <header><h2>"Who knows it"</h2><VolunteerButtons service={service} my_id={my_id}/></header>
    if service.claims.is_empty() {
      <p class="empty">"Nobody has said that they could repair this."</p>
    }
    <ul class="list" tabindex="-1">
      for shown in service.claims.sorted_by(it => Int(it.stage)) key shown.person_id {
        <ClaimRow service={service} shown={shown} title="{shown.name} ">
          <StageBadge stage={shown.stage}/>
        </ClaimRow>
      }
    </ul>
  </section>
}
