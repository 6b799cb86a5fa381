fn Noise.follow(edit self, seconds: [(Size, Size)]) -> Percent {
  for (offered, through) in seconds {
    loss = Percent((offered - through) * 100 / offered)
    @note(Measurement { offered, through, loss, delay: 0s }, has_room: false)
  }

  @percent()
}

test "loss is noise once a later second shows that there was room" {
  var noise = Noise.new(0)
  expect noise.follow([(100, 70), (100, 70), (140, 99)]) == 0
  expect noise.follow([(150, 105)]) == 20
}

test "what a full link drops isn't noise, and it wears an old estimate away" {
  var noise = Noise.new(each(0, 40))
  expect noise.follow(List.filled_by(60, i => (400 + 10 * i, 300))) == 0
}
