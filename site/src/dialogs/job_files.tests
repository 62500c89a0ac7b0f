import test_tabs { BrowserTab, css, open_tab }
import ../screens/steps { edit_job, enter_file, verdict }

with test_tabs

fn inputs(tab: BrowserTab) -> List<Text> { tab.texts(css(".limit .file-name")) }

test "Enter takes the name that was typed, and the arrows pick a longer one" {
  tab = edit_job("Claims intake")
  enter_file(tab, "Reads", "rates.csv")
  expect inputs(tab) == ["rates.csv"]

  tab.type("Reads", "rates")
  tab.press("down")
  tab.press("enter")
  expect inputs(tab) == ["rates.csv", "fx_rates.csv"]
}

test "a new file can't be chosen twice, with two limits of which one would be dropped" {
  tab = edit_job("Claims intake")
  enter_file(tab, "Reads", "Feed.dat")
  tab.type("Age limit for Feed.dat", "5")
  enter_file(tab, "Reads", "feed.dat")
  expect inputs(tab) == ["Feed.dat"] and tab.value("Age limit for Feed.dat") == "5"
}

test "whichever two names are entered, the job reads just those files, once each" {
  set_time_limit(120s)
  typed = [
    "rates.csv", "RATES.csv", "fx_rates.csv", "FX_Rates.csv", "claims", "claims_daily.dat", "s",
  ]
  tab = open_tab("/jobs")
  for first in typed {
    for second in typed {
      tab.click("Add a job")
      for name in [first, second] { enter_file(tab, "Reads", name) }
      expect inputs(tab).map(file => file.lower_ascii())
        == Set.of([first, second].map(name => name.lower_ascii())).keys()
      tab.click("Cancel")
    }
  }
}

test "a name that's still being typed isn't saved without a preview" {
  for (field, key, problems) in [
    ("Reads", "enter", "254 new problems"), ("Writes", "tab", "No new problems"),
  ] {
    tab = open_tab("/jobs", browser: field)
    tab.click("Claims intake")
    tab.type(field, "feed.dat")
    expect verdict(tab) == "Press Enter to add feed.dat." and tab.is_disabled("Save job")

    tab.press(key)
    expect verdict(tab) == problems and not tab.is_disabled("Save job")
  }
}

test "a click on the disabled button adds that file and shows its preview, but doesn't save" {
  tab = edit_job("Claims intake")
  tab.type("Reads", "feed.dat")

  // A test can't aim at a control that's disabled.
  (button, footer) = (tab.bounding_box("Save job"), tab.bounding_box(css("dialog footer")))
  tab.point_at(css("dialog footer"), button.x - footer.x + 10.0, button.y - footer.y + 10.0)
  tab.pointer_down()
  tab.pointer_up()
  expect verdict(tab) == "254 new problems" and tab.stored(:local, "catalog") is none
}
