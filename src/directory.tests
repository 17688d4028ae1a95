test "it counts keys as a plain search does" (numbers: List<u8>, spare: u8) {
  keys: List<Size> = numbers.sorted().map(number => Size(number))
  limit = (keys.last() else 0) + spare
  directory = Directory(keys, limit)
  for key in 0..=limit {
    expect directory.count_up_to(key) == keys.count(other => other <= key)
  }
}

test "keys that crowd into one corner of a huge range take few buckets" {
  directory = Directory(List.filled_by(1000, key => Size(key)), 1 << 56)
  expect directory.bucket_starts.size <= 1002
  expect directory.count_up_to(499) == 500 and directory.count_up_to(1 << 56) == 1000
}
