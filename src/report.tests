import ./helpers { read_records }

fn report_on(book: Str, log: Str) -> Text { lines(read_records(book, log)).join("\n") }

test "lists every way in which the records differ" {
  book = "team A\n4 Jun 2/1\n5 -\ntotal 4\nteam B\n4 -\n6 -"
  log = "Q1\nA starts 4\nB starts 4 6\nA 5 +2\nB 6 in for 4"
  expect report_on(book, log).contains("""
    Q1: the records differ.
      A #4 Jun has 2 points in the scorebook and 0 in the log.
      A #4 Jun has 1 foul in the scorebook and 0 in the log.
      A #5 has 0 points in the scorebook and 2 in the log.
      The scorebook's total for A is 4, but its players add up to 2.
      At log line 4, A #5 is on the bench.
      At log line 5, B #6 is already on the court.
    """)
}
