test "the advice is for the commonest mistake" {
  expect commonest([:forgotten, :wrong_row, :bad_sum, :wrong_row]) == :wrong_row
  expect commonest([]) is none
}
