// The expected figures are worked out by hand, from the table in sample_team.tests.
import test_tabs { css, open_blank_tab }
import server/scenarios { wait }
import ./helpers/sample_team { sample_team }
import ./helpers/screens { sign_in_by_form, type_days }
import ./helpers/users { invited }
import ./main { play }

with scenarios, test_tabs

test "someone is told what their time off would leave uncovered, and can still take it" {
  play(() => {
    tab = sample_team().cy.open_tab("/time-off")
    type_days(tab, "2027-03-04", "2027-03-06")
    expect tab.texts(css(".consequences li")) == ["Search on Mar 5", "Wiki on Mar 4 – Mar 6"]
    tab.click("Add time off")
    expect tab.texts(css("#mine .titled > *")) == [
      "Feb 27 – Mar 2 · 4 days",
      "Leaves a gap in Wiki",
      "Mar 4 – Mar 6 · 3 days",
      "Leaves a gap in Search and Wiki",
    ]
  })
}

test "the furthest day that can be booked is shown its gap, even where it's still yesterday" {
  play(() => {
    _ = sample_team()
    tab = open_blank_tab()
    tab.set_time_zone("Pacific/Honolulu")
    tab.visit("/time-off")
    sign_in_by_form(tab, "cy", "a-password")
    type_days(tab, "2029-03-01", "2029-03-01")
    expect tab.texts(css("form .success, .consequences li")) == ["Wiki on Mar 1, 2029"]
    tab.click("Add time off")
    expect tab.texts(css("#mine .titled > *"))[2..]
      == ["Mar 1, 2029 · 1 day", "Leaves a gap in Wiki"]

    type_days(tab, "2029-03-02", "2029-03-02")
    tab.click("Add time off")
    expect tab.is_visible("Choose days within two years of today.")
  })
}

test "a gap of over a year doesn't read as one of three days" {
  play(() => {
    tab = sample_team().cy.open_tab("/time-off")
    type_days(tab, "2027-03-10", "2028-03-12")
    expect tab.texts(css(".consequences li")) == ["Wiki on Mar 10, 2027 – Mar 12, 2028"]
  })
}

test "nobody is reassured about days that are too far off to have been looked at" {
  play(() => {
    tab = sample_team().cy.open_tab("/time-off")
    type_days(tab, "2030-01-07", each("2030-01-11", "9999-12-31"))
    expect tab.texts(css("form .alert")).is_empty()
  })
}

test "someone shortens their time off to close a gap, and then removes it" {
  play(() => {
    tab = sample_team().ann.open_tab("/time-off")
    expect tab.texts(css("#mine li small")) == ["Lisbon", "Leaves a gap in Payments"]
    tab.click("Change Mar 3 – Mar 5")
    tab.type("Last day away", "2027-03-04")
    expect tab.is_visible("No service depends on you alone on those days.")
    tab.click("Save")
    expect tab.texts(css("#mine li small")) == ["Lisbon"]
    tab.click("Remove Mar 3 – Mar 4")
    tab.click("Remove it")
    expect tab.texts(css("#mine .titled > *")) == ["Mar 30 – Apr 2 · 4 days"]
  })
}

test "colleagues' time off is listed by date, without their notes" {
  play(() => {
    tab = sample_team().bo.open_tab("/time-off")
    expect tab.texts(css("#colleagues .titled > *")) == [
      "Cy Away now", "Feb 27 – Mar 2 · 4 days", "Leaves a gap in Wiki",
      "Ann", "Mar 3 – Mar 5 · 3 days", "Leaves a gap in Payments",
      "Ann", "Mar 30 – Apr 2 · 4 days",
    ]
  })
}

test "time off is listed through its last day, and is then past" {
  play(() => {
    sample = sample_team()
    is_over = each(false, true)
    wait(if is_over { 48h } else { 24h })
    (own, colleague) = (sample.cy.open_tab("/time-off"), sample.bo.open_tab("/time-off"))
    expect own.is_visible("Past time off") == is_over
    expect own.is_visible("You have no time off planned.") == is_over
    expect colleague.is_visible("Feb 27 – Mar 2 · 4 days") != is_over
  })
}

test "days that are backward or past are explained, and what was typed stays" {
  play(() => {
    tab = invited("Ann").0.open_tab("/time-off")
    type_days(tab, "2027-03-09", "2027-03-08")
    tab.click("Add time off")
    expect tab.has_text(css("form"), "The last day can't be before the first.")
    type_days(tab, "2027-02-08", "2027-02-09")
    tab.click("Add time off")
    expect tab.is_visible("Those days have already passed.")
    expect tab.value("First day away") == "2027-02-08"
  })
}

test "time off is added once, even if the reply is lost" {
  play(() => {
    tab = invited("Ann").0.open_tab("/time-off")
    type_days(tab, "2028-01-03", "2028-01-03")
    tab.set_network(:lost_reply(1))
    tab.click("Add time off")
    wait(45s)
    expect tab.texts(css("#mine .titled > *")) == ["Jan 3, 2028 · 1 day"]
    expect tab.value("First day away") == ""
  })
}
