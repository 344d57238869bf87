test "days and buckets run on evenly through zero" {
  layout = Layout { width_bits: 2, count_bits: 3 }
  expect layout.width() == 4 and layout.bucket_count() == 8
  expect [-5, -4, -1, 0, 3, 4].map(time => layout.day_of(time)) == [-2, -1, -1, 0, 0, 1]
  expect [-9, -1, 0, 7, 8].map(day => layout.bucket_of(day)) == [7, 7, 0, 7, 0]
}
