fn bucket(size: Int, distance: Int) -> Bucket { Bucket { size, distance } }

fn Estimates.shortest(self, wanted: Bucket) -> u64? { @quantiles(wanted, 0).map(times => times[0]) }

test "there's no estimate until something is recorded" (recorded: Bucket, wanted: Bucket) {
  var estimates = Estimates()
  expect estimates.shortest(wanted) is none
  estimates.record(recorded, 700)
  expect estimates.shortest(wanted) == 700
}

test "every bucket keeps its own history" {
  var estimates = Estimates()
  for size in 0..16 {
    for distance in 0..40 {
      estimates.record(bucket(size, distance), u64(size * 100 + distance))
    }
  }

  for size in 0..16 {
    for distance in 0..40 {
      expect estimates.shortest(bucket(size, distance)) == u64(size * 100 + distance)
    }
  }
}

test "a bucket with no history borrows from the nearest, and from the larger in a tie" {
  var estimates = Estimates()
  estimates.record(bucket(3, 10), 100)
  estimates.record(bucket(3, 20), 200)
  estimates.record(bucket(7, 10), 300)

  expect estimates.shortest(bucket(3, 14)) == 100
  expect estimates.shortest(bucket(3, 15)) == 200
  expect estimates.shortest(bucket(4, 10)) == 100
  expect estimates.shortest(bucket(5, 10)) == 300
  expect estimates.shortest(bucket(5, 15)) == 300
}

test "the longest seek of one size isn't next to the shortest of the next" {
  var estimates = Estimates()
  estimates.record(bucket(3, 39), 100)
  estimates.record(bucket(4, 5), 200)
  expect estimates.shortest(bucket(4, 0)) == 200
}

test "a doubling of size counts the same as a doubling of distance" {
  (size_steps, distance_steps, expected) =
    each((2, 3, 100), (3, 2, 200), (-2, 3, 100), (3, -2, 200))
  var estimates = Estimates()
  estimates.record(bucket(8 + size_steps, 20), 100)
  estimates.record(bucket(8, 20 + distance_steps), 200)
  expect estimates.shortest(bucket(8, 20)) == u64(expected)
}
