test "each year holds as many tickets as it has weight" {
  raffle = Raffle([0, 2, 0, 1, 3, 0])
  expect List.filled_by(raffle.ticket_count(), ticket => raffle.year_of(ticket))
    == [1, 1, 3, 4, 4, 4]
}

test "a layer is too young if any layer above it is older, and a tie is allowed" {
  guess = [1300, 1400, 1350, 1300]
  expect List.filled_by(4, depth => is_too_young(guess, depth)) == [false, true, true, false]
  expect not fits(guess) and fits([1400, 1300, 1300])
}

test "a tally counts every guess, and keeps the latest of those that fit" {
  var tally = Tally()
  for year in 0..200 {
    tally.add([year, year + 1])
    tally.add([year + 1, year])
  }

  expect tally.tried == 400 and tally.fitting == 200 and tally.kept.size == 150
  expect tally.kept[0] == [51, 50]
}
