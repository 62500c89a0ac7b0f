import test_tabs { css, open_tab }

with test_tabs

test "a file's row says who writes it, and what each reader expects" {
  tab = open_tab("/files")
  expect tab.texts(css("tbody tr:nth-child(4) td"))[..4] == [
    "claims_daily.dat The day's new and amended claims",
    "Claims intake",
    "Claims valuation: each delivery, from the same night Fraud screening: each delivery, at most 1 working day old",
    "5",
  ]
}

test "a count of warnings leads to their list, and Back returns to that list" {
  tab = open_tab("/files")
  tab.click("2 warnings for fraud_flags.csv")
  tab.click("Tue 4 Jan 2028")
  tab.back()
  expect tab.texts(css("tbody .row-link")) == ["Tue 30 Nov 2027", "Tue 4 Jan 2028"]

  tab.click("Jobs")
  tab.click("3 warnings for Claim payments")
  expect tab.texts(css("tbody .row-link"))
    == ["Tue 30 Nov 2027", "Fri 24 Dec 2027", "Tue 4 Jan 2028"]
}

test "a file that's renamed is renamed in its warnings" {
  tab = open_tab("/files")
  tab.click("fx_rates.csv")
  for (name, problem) in [
    (" ", "Give the file a name."),
    ("Reserves.dat", "That name is already taken."),
  ] {
    tab.type("Name", name)
    tab.click("Save file")
    expect tab.is_visible(problem)
  }

  tab.type("Name", "rates, daily & final.csv")
  tab.click("Save file")
  tab.click("5 warnings for rates, daily & final.csv")
  expect tab.texts(css("tbody .file-name")) == List.filled(5, "rates, daily & final.csv")
}

test "only a file that no job uses can be deleted" {
  tab = open_tab("/files")
  tab.click("Add a file")
  tab.type("Name", "spare.dat")
  tab.click("Save file")
  expect tab.count(css("tbody tr")) == 13 and tab.count(css("tbody [aria-label^=Delete]")) == 1
  tab.click("Delete spare.dat")
  expect tab.count(css("tbody tr")) == 12
}
