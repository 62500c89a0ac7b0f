// Ready-made holiday calendars. One-off holidays, such as a coronation, have to be added by hand.
import ./calendar { Calendar, Holiday, HolidayRule, Name, monday_to_friday }

fn fixed(name: Name, rule: HolidayRule) -> Holiday { Holiday { name, rule } }

fn substituted(name: Name, rule: HolidayRule) -> Holiday {
  Holiday { name, rule, has_substitute: true }
}

fn british() -> List<Holiday> {
  [
    substituted("New Year's Day", :yearly(1, 1)),
    fixed("Good Friday", :from_easter(-2)),
    fixed("Early May bank holiday", :weekday_of_month(:first, :monday, 5)),
    fixed("Spring bank holiday", :weekday_of_month(:last, :monday, 5)),
    substituted("Christmas Day", :yearly(12, 25)),
    substituted("Boxing Day", :yearly(12, 26)),
  ]
}

pub fn england() -> Calendar {
  holidays = british() + [
    fixed("Easter Monday", :from_easter(1)),
    fixed("Summer bank holiday", :weekday_of_month(:last, :monday, 8)),
  ]

  Calendar { name: "England", week: monday_to_friday, holidays }
}

pub fn scotland() -> Calendar {
  holidays = british() + [
    substituted("2nd January", :yearly(1, 2)),
    fixed("Summer bank holiday", :weekday_of_month(:first, :monday, 8)),
    substituted("St Andrew's Day", :yearly(11, 30)),
  ]

  Calendar { name: "Scotland", week: monday_to_friday, holidays }
}

pub fn bavaria() -> Calendar {
  holidays: List<Holiday> = [
    fixed("New Year's Day", :yearly(1, 1)),
    fixed("Epiphany", :yearly(1, 6)),
    fixed("Good Friday", :from_easter(-2)),
    fixed("Easter Monday", :from_easter(1)),
    fixed("Labour Day", :yearly(5, 1)),
    fixed("Ascension Day", :from_easter(39)),
    fixed("Whit Monday", :from_easter(50)),
    fixed("Corpus Christi", :from_easter(60)),
    fixed("Assumption Day", :yearly(8, 15)),
    fixed("German Unity Day", :yearly(10, 3)),
    fixed("All Saints' Day", :yearly(11, 1)),
    fixed("Christmas Day", :yearly(12, 25)),
    fixed("St Stephen's Day", :yearly(12, 26)),
  ]

  Calendar { name: "Bavaria", week: monday_to_friday, holidays }
}
