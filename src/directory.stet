// Searches a rising list of numbers, in constant time if they're spread about evenly, and in
// logarithmic time however they're spread.

// The numbers are sorted into buckets by their high bits, so a search only looks in one bucket.
pub type Directory {
  pub readonly keys: List<Size>,
  shift: Shift,
  bucket_starts: List<Size>,  // Bucket b has keys[bucket_starts[b]..bucket_starts[b + 1]].
}

type Shift = Int where 0 <= it <= 57

Directory is Equal

// The keys have to be in order, and no more than `limit`. It gets one or two keys to a bucket.
pub fn Directory.new(take keys: List<Size>, limit: Size) -> Directory {
  shift = u64(limit / max(keys.size, 1)).bit_width()
  var bucket_starts = List<Size>()
  for at, key in keys { bucket_starts.grow_to((key >> shift) + 1, at) }
  bucket_starts.grow_to((limit >> shift) + 2, keys.size)
  Directory { keys, shift, bucket_starts }
}

// Counts the keys that are no more than `key`, which can't be over the directory's limit.
pub fn Directory.count_up_to(self, key: Size) -> Size {
  bucket = key >> @shift
  first = @bucket_starts[bucket]
  first + @keys[first..@bucket_starts[bucket + 1]].partition_point(each => each <= key)
}
