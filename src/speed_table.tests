test "a table rises gently to the top speed at the reach" {
  expect table_for(5, 400)[..7] == [0, 32, 88, 168, 272, 400, 400]
  expect table_for(1, 400)[..3] == [0, 400, 400]
  expect table_for(44, 2)[..3] == [0, 2, 2]
}
