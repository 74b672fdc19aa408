// Groups commands of similar size and seek distance, which share one estimate of service time.

pub const size_bucket_count = 16
pub const distance_bucket_count = 40

pub type SizeBucket = Int where 0 <= it < size_bucket_count
pub type DistanceBucket = Int where 0 <= it < distance_bucket_count

pub data Bucket { size: SizeBucket, distance: DistanceBucket }

pub fn Bucket.of(bytes: u64, sectors: u64) -> Bucket {
  // Each doubling is a bucket, and the first and the last take whatever is beyond them.
  claim result.size == 0 or bytes > 256 << result.size
  claim result.size == 15 or bytes <= 512 << result.size
  claim result.distance == 0 or sectors >= 1 << (result.distance - 1)
  claim result.distance == 39 or sectors < 1 << result.distance

  Bucket { size: size_bucket(bytes), distance: distance_bucket(sectors) }
}

pub const sector_bytes = 512

// Bucket 0 goes up to 512 bytes, and each later one up to twice as many as the one before. The last
// has every size over 8 MiB.
fn size_bucket(bytes: u64) -> SizeBucket {
  if bytes == 0 { return 0 }
  min(((bytes - 1) / sector_bytes).bit_width(), size_bucket_count - 1)
}

// Bucket 0 is for commands that need no seek, and bucket n starts at 2^(n - 1) sectors. The last
// has every seek of 128 TiB or more.
fn distance_bucket(sectors: u64) -> DistanceBucket {
  min(sectors.bit_width(), distance_bucket_count - 1)
}

pub proof fn buckets_never_decrease(bytes: u64, sectors: u64, more_bytes: u64, more_sectors: u64) {
  spec bucket = Bucket.of(bytes, sectors)
  spec other = Bucket.of(more_bytes, more_sectors)

  claim if bytes <= more_bytes { bucket.size <= other.size }
  claim if sectors <= more_sectors { bucket.distance <= other.distance }
}
