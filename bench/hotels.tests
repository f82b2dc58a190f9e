import crc

// The checksums are from the first version of the package.
test "hotels of the chain are saved and answered as they always were" {
  set_time_limit(120s)
  (number, saved_checksum, answers_checksum) =
    each((0, 3672260501, 1543240201), (4, 20499864, 22953407), (19, 1066061687, 700440592))
  hotel = Hotel(number)
  saved = synopsis.build(hotel.table(), hotel.budget, hotel.event_dates).to_bytes()
  summary = synopsis.from_bytes(saved)
  var rng = random.new(number), checksum = u32(0)
  for _ in 0..3000 {
    question = Question(edit rng)
    checksum = crc.crc32(checksum, summary.total(question.dates, question.leads).text())
  }

  expect (Int(crc.crc32(0, saved[..saved.size - 4])), Int(checksum))
    == (saved_checksum, answers_checksum)
}
