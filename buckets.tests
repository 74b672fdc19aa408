test "a size bucket ends at a power of two" {
  bucket = each(0..15)
  last = u64(512) << bucket
  expect size_bucket(last) == bucket
  expect size_bucket(last + 1) == bucket + 1
}

test "a distance bucket starts at a power of two" {
  bucket = each(1..40)
  first = u64(1) << (bucket - 1)
  expect distance_bucket(first) == bucket
  expect distance_bucket(first - 1) == bucket - 1
}

test "the smallest and largest values have buckets" {
  expect Bucket.of(0, 0) == Bucket { size: 0, distance: 0 }
  expect Bucket.of(u64.max_value(), u64.max_value()) == Bucket { size: 15, distance: 39 }
}
