// What a grid comes to, in figures and in words.
import locale
import time { Date }
import ../../share/coverage { Outlook }
import ../../share/days { Span }
import ../../share/directory { Member, Stage }
import ../../share/handover
import ../../share/needs { Figure }
import ./badges { ExpertsBadge }
import ./service_link { ServiceLink }
import ./words

// In a preview, `actual` is the real grid to compare with.
pub view Figures(rows: List<Outlook>, actual: List<Outlook>? = none) {
  <dl class="stats">
    for figure in Figure.all {
      amount = figure.in_grid(rows)
      <div>
        <dt>{figure.label}</dt>
        <dd>"{amount}"</dd>
        match actual.map(real_rows => figure.in_grid(real_rows)) {
          some(real) if amount > real => <dd class="danger">"Up from {real}"</dd>
          // A preview only takes experts away, so a service leaves this total by losing its last.
          some(real) if amount < real and figure is :known_by_one => <dd>
            "Down from {real}, as more are known by nobody"
          </dd>
          some(real) if amount < real => <dd>"Down from {real}"</dd>
          some(_) => <dd>"No change"</dd>
          none => {}
        }
      </div>
    }
  </dl>
}

pub view Gaps(rows: List<Outlook>, today: Date) {
  live gaps = rows.flat_map(row => row.gaps().map(span => (span, copy row)))

  <section id="gaps">
    <h2>"Gaps in these weeks"</h2>
    if @gaps.is_empty() {
      <p class="empty">"Every service has someone on every day."</p>
    }
    <ul class="list">
      for (span, row) in @gaps.sorted_by(gap => gap.0.first) key (row.service.id, span.first) {
        <li>
          <div class="titled">
            <ServiceLink service={row.service}/>
            <small>{reason_for(span, row.experts)}</small>
          </div>
          <span class="badge danger">{words.span(span, today)}</span>
        </li>
      }
    </ul>
  </section>
}

table Absence     | ending: Str {
  away            | "will be away"
  away_until_gone | "will be away and then gone"
  gone            | "will have gone"
}

fn absence_in(gap: Span, expert: Member) -> Absence {
  if expert.is_gone(gap.first) { return :gone }
  if expert.is_gone(gap.last) { :away_until_gone } else { :away }
}

fn reason_for(gap: Span, experts: [Member]) -> Text {
  if experts.is_empty() { return "Nobody has a confirmed claim" }
  reasons = Absence.all.filter_map(absence => {
    people = experts.filter(expert => absence_in(gap, expert) == absence)
    if people.is_empty() { none } else { some("{words.names(people)} {absence.ending}") }
  })

  reasons.join(", and ")
}

pub view Needs(rows: List<Outlook>) {
  live ranked = needs.ranked(rows)

  <section id="needs">
    <h2>"Most in need of another expert"</h2>
    if @ranked.is_empty() {
      <p class="empty">"Every service has at least two experts, and no gaps."</p>
    }
    <ol class="list ranking">
      for row in @ranked key row.service.id {
        <li>
          <div class="titled">
            <ServiceLink service={row.service}/><small>{next_step(row)}</small>
            successors = handover.names_taking_over(row.service)
            if not successors.is_empty() {
              <small class="taking-over">"Taking over: {locale.list(successors)}"</small>
            }
          </div>
          experts = row.lasting_experts()
          <ExpertsBadge count={experts.size}>
            match experts {
              [] => "No expert"
              [only] => "Only {only.name}"
              else => "{experts.size} experts, away together"
            }
          </ExpertsBadge>
        </li>
      }
    </ol>
  </section>
}

// Names whoever is closest to becoming its next expert.
fn next_step(row: Outlook) -> Text {
  if names_at(row, :waiting) is some(names) { return "Waiting to be confirmed: {names}" }
  if names_at(row, :learning) is some(names) { return "Learning it: {names}" }
  "Nobody is learning it yet"
}

fn names_at(row: Outlook, stage: Stage) -> Text? {
  end = try row.covers.last()
  names = row.hopefuls_on(end.day).filter(it => it.stage == stage).map(it => it.name)
  if names.is_empty() { none } else { locale.list(names) }
}
