import crc

// The checksums are from the first version of the package. Since then `added` bytes have been put
// at the end, for the diagonals and the last booking day, so the rest is as it was if the budget
// has that many more. Hotel 19's are what that version gives if it ranks as many terms as the
// larger budget does.
test "hotels of the chain are saved and answered as they always were, apart from their diagonals" {
  set_time_limit(120s)
  (number, added, saved_checksum, answers_checksum) = each(
    (0, 138, 3672260501, 1543240201),
    (4, 24, 20499864, 22953407),
    (19, 619, 3827251688, 690943402),
  )
  hotel = Hotel(number)
  saved = synopsis.build(hotel.table(), hotel.budget + added, hotel.event_dates).to_bytes()
  var first_format = concat(["HBS1", saved[4..saved.size - 4 - added]])
  expect Int(crc.crc32(0, first_format)) == saved_checksum

  first_format.put_le32(u32(saved_checksum))
  (summary, first) = (synopsis.from_bytes(saved), synopsis.from_bytes(first_format))
  var rng = random.new(number), checksum = u32(0)
  for _ in 0..3000 {
    question = Question(edit rng)
    total = summary.total(question.dates, question.leads)
    at_first = first.total(question.dates, question.leads)
    checksum = crc.crc32(checksum, at_first.text())

    // Only the estimates for the last nights have changed.
    expect (total.low, total.high) == (at_first.low, at_first.high)
    if question.dates.end < dates { expect total == at_first }
  }

  expect Int(checksum) == answers_checksum
}
