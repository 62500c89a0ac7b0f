import test_tabs { css, open_tab }
import ./screens/steps { choose }

with test_tabs

test "every screen fits a phone" {
  tab = open_tab("/")
  tab.resize(360, 740)
  for address in ["/", "/runs", "/jobs", "/files", "/calendars", "/nights/2027-08-03"] {
    tab.visit(address)
    expect not tab.overflows_horizontally(css("html"))
  }

  expect not tab.overflows_horizontally(css(".warning-card[data-kind=collision] .run-chart"))
}

test "on a phone, a preview's verdict is beside the button that accepts it" {
  tab = open_tab("/jobs")
  tab.resize(360, 740)
  choose(tab, "Claims intake", "Retire…")
  expect tab.texts(css("footer .gist")) == ["507 new problems"]
}
