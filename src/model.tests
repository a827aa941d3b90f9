// Plays generated steps on the real server and on a plain model of the brief, and compares what the
// screens draw. That covers what no proof does: sending the directory, and the markup.
import calls { Edit, Seen }
import test_tabs { BrowserTab, css }
import server/scenarios { TestClient, kill, start, wait }
import ../share/days { day_of_march, march }
import ./claims
import ./helpers/requests { add_service, book, give_last_day, make_expert, own_claim }
import ./helpers/screens { grid_of }
import ./helpers/users { invited, signed_in }
import ./main { play }
import ./people
import ./time_off { Plan }

with scenarios, test_tabs

const names: [Str] = ["Ann", "Bo", "Cy"]
const service_names: [Str] = ["Chat", "Wiki"]

// Both are positions in the lists above.
type Who = Int where 0 <= it < 3
type Which = Int where 0 <= it < 2
type FewDays = Int where 0 <= it <= 4

type Step =
  | advance_claim(Who, Which)
  | set_claim_back(Who, Which)
  | book(Who, ahead: FewDays, more: FewDays)
  | cut_short(Who)
  | remove_time_off(Who)
  | leave_or_return(Who)
  | set_last_day(Who, ahead: FewDays?)
  | next_day
  | crash

type Steps = List<Step> where it.size <= 12

data Trip { who: Who, first: Int, last: Int }

// Its dates are days of March.
data Model {
  today: Int = 1,
  confirmed: Set<(Int, Int)> = Set(),
  waiting: Set<(Int, Int)> = Set(),
  trips: List<Trip> = [],
  gone: Set<Int> = Set(),
  last_days: List<Int?> = [none, none, none],
}

fn Model.capable(self, which: Int, day: Int, ticked: Int?) -> List<Int> {
  [0, 1, 2].filter(who => {
    is_away = @trips.any(trip => trip.who == who and trip.first <= day <= trip.last)
    is_past_last_day = @last_days[who] is some(last) and day > last
    @confirmed.has((who, which))
      and not @gone.has(who)
      and ticked != who
      and not is_away
      and not is_past_last_day
  })
}

data Office { admin: TestClient, people: List<(TestClient, Text)>, services: List<Text> }

fn take_step(edit model: Model, office: Office, step: Step) {
  Office { admin, people, services } = office
  match step {
    :advance_claim(who, which) if not model.gone.has(who) => {
      if model.waiting.swap_remove((who, which)) {
        admin.send(Server.claims.confirm(own_claim(people[who].0, services[which])))
        model.confirmed.add((who, which))
      } else if not model.confirmed.has((who, which)) {
        people[who].0.send(Server.claims.make(services[which], ""))
        model.waiting.add((who, which))
      }
    }
    :set_claim_back(who, which) if not model.gone.has(who) => {
      if model.confirmed.swap_remove((who, which)) {
        admin.send(Server.claims.unconfirm(own_claim(people[who].0, services[which])))
        model.waiting.add((who, which))
      } else if model.waiting.swap_remove((who, which)) {
        people[who].0.send(Server.claims.withdraw(own_claim(people[who].0, services[which])))
      }
    }
    :book(who, ahead, more) if not model.gone.has(who) => {
      (first, last) = (model.today + ahead, model.today + ahead + more)
      is_taken = model.trips.any(it => it.who == who and it.first <= last and first <= it.last)
      expect (book(people[who].0, march(first, last)) fails _) == is_taken
      if not is_taken { model.trips.push(Trip { who, first, last }) }
    }
    :cut_short(who) | :remove_time_off(who) if not model.gone.has(who) => {
      at = model.trips.find_where(trip => trip.who == who) else return
      (person, one_day) = (people[who].0, march(model.trips[at].first, model.trips[at].first))
      entries = person.send(Server.time_off.mine())
      entry = entries.first_where(it => it.plan.span.first == one_day.first) else panic("it's lost")
      if step is :remove_time_off(_) {
        person.send(Server.time_off.remove(Seen.of(entry)))
        model.trips.remove(at)
      } else {
        _ = person.send(Server.time_off.update(entry.id, Edit.of(entry.plan, Plan {
          span: one_day,
        })))

        model.trips[at].last = model.trips[at].first
      }
    }
    :leave_or_return(who) => {
      if not model.gone.swap_remove(who) { model.gone.add(who) }
      admin.send(Server.people.set_has_left(people[who].1, model.gone.has(who)))
      model.last_days[who] = none
    }
    :set_last_day(who, ahead) if not model.gone.has(who) => {
      model.last_days[who] = ahead.map(count => model.today + count)
      give_last_day(admin, people[who].1, model.last_days[who])
    }
    :next_day => {
      wait(24h)
      model.today += 1
    }
    :crash => {
      kill()
      start([])
    }
    else => {}  // Someone who has left can't act.
  }
}

// Compares each cell's text and its mark. Whoever is ticked counts through the day `stays_until`.
fn check_grid(tab: BrowserTab, model: Model, ticked: Int? = none, stays_until: Int = 0) {
  rows = grid_of(tab)
  for which in 0..2 {
    for column in 0..7 {
      day = model.today + column
      capable = model.capable(which, day, if day > stays_until { ticked } else { none })
      (text, mark): (Text, Text) = match capable {
        [] => ("0", "nobody")
        [only] => (names[only].first_bytes(1), "one")
        else => ("{capable.size}", "several")
      }

      expect rows[which][column] == text[0]
      expect tab.count(css("#cell-{which}-{column}.{mark}")) == 1
    }
  }
}

test "the grid and the preview agree with a plain model" (
  steps: Steps,
  ticked: Who,
  notice: FewDays,
) {
  set_time_limit(5m)
  play(() => {
    admin = signed_in("admin")
    var model = Model {}
    var office = Office {
      admin,
      people: names.map(name => invited(name)),
      services: service_names.map(name => add_service(admin, name)),
    }

    // With experts and time off to begin with, most steps change the grid.
    opening: List<Step> = [:book(0, 0, 1), :book(0, 3, 2), :book(1, 1, 3)]
    for (who, which) in [(0, 0), (1, 0), (0, 1), (2, 1)] {
      make_expert(office.people[who].0, office.services[which], admin)
      model.confirmed.add((who, which))
    }

    for step in opening + steps {
      take_step(edit model, office, step)
      if step is :leave_or_return(who) and not model.gone.has(who) {
        office.people[who].0 = signed_in(names[who])
      }
    }

    tab = admin.open_tab("/?weeks=1")
    check_grid(tab, model)
    tab.visit("/what-if?weeks=1")
    if not model.gone.has(ticked) { tab.click("{names[ticked]} leaves") }
    check_grid(tab, model, ticked)
    if model.gone.has(ticked) { return }
    tab.type("{names[ticked]}'s last day", "{day_of_march(model.today + notice)}")
    check_grid(tab, model, ticked, model.today + notice)
  })
}
