import test_tabs { css, open_tab, role }

with test_tabs

test "a night lists its runs through midnight, and explains each warning" {
  tab = open_tab("/")
  tab.click("Tue 3 Aug 2027: Overwritten, Collision")
  expect tab.texts(css("hgroup > *"))
    == ["The night of Tuesday 3 August 2027", "8 runs, 2 warnings"]
  expect tab.texts(css(".timeline .job b")) == [
    "FX rates load", "Policy extract", "Claims intake", "Renewal letters", "Renewal letters",
    "Claims valuation", "Fraud screening", "Claim payments",
  ]
  expect tab.texts(css(".lane[data-kind] small"))
    == ["19:30–20:20", "20:00–22:30 · due Mon 2 Aug", "20:00–22:30"]
  expect tab.texts(css(".warning-card[data-kind=overwritten] p")) == [
    "Claims intake replaces it at 20:20, before Fraud screening has read it.",
    "Last written by: Claims intake, night of Mon 2 Aug 2027, 20:20",
  ]
  expect tab.attribute(css(".warning-card[data-kind=overwritten] .cell:has(.ringed)"), "aria-label")
    == "Mon 2 Aug: runs at 19:30"
  expect tab.is_visible(role(:img, "Mon 2 Aug: no run, Summer bank holiday"))
}

test "a run after midnight is drawn on the night that it belongs to" {
  tab = open_tab("/nights/2027-03-05")
  expect tab.is_visible("01:30–02:15")
  (track, bar) = (
    tab.bounding_box(css(".lane:last-child .track")),
    tab.bounding_box(css(".lane:last-child .bar")),
  )
  expect ((bar.x - track.x) / track.width * 720.0).round() == 450.0
  expect (bar.width / track.width * 720.0).round() == 45.0

  tab.click("The night after")
  expect tab.texts(css(".timeline .job b")) == ["Policy extract"]
}

test "Next warning steps from one troubled night to the next" {
  tab = open_tab("/nights/2027-03-29")
  expect tab.is_visible("3 runs, 1 warning · Easter Monday (England and Bavaria)")
  tab.click("Next warning")
  expect tab.address() == "/nights/2027-05-04"
}

test "the earliest and latest nights open, and those beyond them don't" {
  for (date, is_found) in [
    ("1999-12-31", false), ("2000-01-01", true), ("2099-12-31", true), ("2100-01-01", false),
  ] {
    expect open_tab("/nights/{date}").is_visible("Policy extract") == is_found
  }
}
