type Small = Int where 0 <= it < 12
type Step = fill(Small) | give_up(Small)

test "gaps agree with a plain list of what's missing" (steps: List<Step>) {
  var gaps = Gaps.new(), model = List.filled(12, true)
  for step in steps {
    match step {
      :fill(number) => {
        expect gaps.fill(u32(number)) == model[number]
        model[number] = false
      }
      :give_up(oldest) => {
        expect gaps.give_up_before(oldest) == model[..oldest].count(lacked => lacked)
        for number in 0..oldest { model[number] = false }
      }
    }

    for taken in 0..=12 {
      expect gaps.missing(taken) == model[..taken].count(lacked => lacked)
    }
  }
}

test "the first and last possible samples can arrive" {
  var gaps = Gaps.new()
  expect gaps.fill(u32.max_value()) and gaps.fill(0) and not gaps.fill(u32.max_value())
  expect gaps.missing(number_limit) == number_limit - 2
}
