import ./forecast { Forecast }
import ./helpers { day }
import ./night { Span }
import ./words

// These were checked by hand against the three regions' holidays for 2027.
test "the sample's warnings for 2027" {
  catalog = insurer()
  warnings = Forecast(catalog, Span.year_from(day("2027-01-01").year_month())).warnings
  expect warnings.map(it => "{words.day(it.night)} {it.kind().name} {catalog.file(it.file).name}")
    == [
      "Tue 5 Jan overwritten claims_daily.dat",
      "Tue 5 Jan collision renewal_letters.pdf",
      "Wed 6 Jan stale fx_rates.csv",
      "Mon 29 Mar missing claims_daily.dat",
      "Tue 4 May collision renewal_letters.pdf",
      "Thu 6 May stale fx_rates.csv",
      "Mon 17 May stale fx_rates.csv",
      "Thu 27 May stale fx_rates.csv",
      "Tue 1 Jun collision renewal_letters.pdf",
      "Tue 3 Aug overwritten claims_daily.dat",
      "Tue 3 Aug collision renewal_letters.pdf",
      "Mon 30 Aug missing claims_daily.dat",
      "Mon 1 Nov stale fx_rates.csv",
      "Tue 30 Nov stale fraud_flags.csv",
      "Wed 1 Dec overwritten claims_daily.dat",
      "Fri 24 Dec collision bacs_payments.txt",
      "Wed 29 Dec collision renewal_letters.pdf",
      "Fri 31 Dec stale premiums_collected.dat",
    ]
}
