// Searches a rising list of numbers, in constant time if they're spread about evenly, and in
// logarithmic time however they're spread.

// The numbers are sorted into buckets by their high bits, so a search only looks in one bucket.
pub type Directory {
  pub readonly keys: List<Size>,
  pub readonly limit: Size,  // No key, and no search, can be over this.
  shift: Shift,
  bucket_starts: List<Size>,  // Bucket b has keys[bucket_starts[b]..bucket_starts[b + 1]].
}
  claim is_rising(@keys), starts_buckets(@bucket_starts, @keys, @shift)
  claim @shift == shift_for(@keys.size, @limit), @bucket_starts.size == (@limit >> @shift) + 2

type Shift = Int where 0 <= it <= 57

Directory is Equal

// It gets one or two keys to a bucket.
fn shift_for(key_count: Size, limit: Size) -> Shift { u64(limit / max(key_count, 1)).bit_width() }

pub fn Directory.new(take keys: List<Size>, limit: Size) -> Directory {
  proved require is_rising(keys), every key in keys { key <= limit }
  claim result.keys == old keys, result.limit == limit

  shift = shift_for(keys.size, limit)
  var bucket_starts = List<Size>()
  for at, key in keys {
    invariant every i in 0..at { keys[i] >> shift < bucket_starts.size }

    bucket_starts.grow_to((key >> shift) + 1, at)
  }

  bucket_starts.grow_to((limit >> shift) + 2, keys.size)
  Directory { keys, limit, shift, bucket_starts }
}

// Counts the keys that are no more than `key`.
pub fn Directory.count_up_to(self, key: Size) -> Size {
  proved require key <= @limit
  claim never panics
  claim result <= @keys.size
  claim every i in 0..@keys.size { (i < result) == (@keys[i] <= key) }

  bucket = key >> @shift
  first = @bucket_starts[bucket]
  first + @keys[first..@bucket_starts[bucket + 1]].partition_point(each => each <= key)
}

pub spec fn is_rising(keys: [Size]) -> Bool {
  every j in 0..keys.size {
    every i in 0..j { keys[i] <= keys[j] }
  }
}

// Each bucket starts after exactly those keys that belong to earlier ones.
spec fn starts_buckets(starts: [Size], keys: [Size], shift: Shift) -> Bool {
  every bucket in 0..starts.size {
    starts[bucket] <= keys.size
      and every i in 0..keys.size { (i < starts[bucket]) == (keys[i] >> shift < bucket) }
  }
}

// The keys and the limit decide all else about a directory.
pub proof fn directories_are_equal(a: Directory, b: Directory) {
  require a.keys == b.keys, a.limit == b.limit
  claim a == b

  prove every bucket in 0..a.bucket_starts.size {
    a.bucket_starts[bucket] == b.bucket_starts[bucket]
  } by {
    // If the two starts differed, the key at the lower one would be both before the bucket and not.
    first = min(a.bucket_starts[bucket], b.bucket_starts[bucket])
    if first < a.keys.size {
      // One directory says which side of the bucket's start that key is on.
      prove (first < a.bucket_starts[bucket]) == (a.keys[first] >> a.shift < bucket)

      // So does the other.
      prove (first < b.bucket_starts[bucket]) == (b.keys[first] >> b.shift < bucket)
    }
  }
}
