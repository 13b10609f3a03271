// How an experiment splits its audience. The product puts each customer in one bucket, for life.

// A form shows the message that follows each `where`.
pub type Bucket = Int where 0 <= it <= 99, "Enter a bucket from 0 to 99."

// Both ends are included.
pub data BucketRange { first: Bucket, last: Bucket }
  where first <= last, "The last bucket can't be below the first."

pub data Split { trial: BucketRange, control: BucketRange? }
  where control is not some(range) or range.last < trial.first or trial.last < range.first,
    "The control can't share a bucket with the trial."

// Rows that were saved before there were buckets are read with this, so it can't change.
pub const unsplit = Split { trial: BucketRange { first: 0, last: 99 }, control: none }

pub type Group = trial | control

pub fn BucketRange.has(self, bucket: Int) -> Bool { @first <= bucket <= @last }

// There are a hundred buckets, so this is also its share of an audience, in percent.
pub fn BucketRange.size(self) -> Int { @last - @first + 1 }

// Returns none for a bucket that the experiment leaves alone.
pub fn Split.group_of(self, bucket: Bucket) -> Group? {
  if @trial.has(bucket) { return :trial }
  if @control is some(range) and range.has(bucket) { :control } else { none }
}

// Returns none if either range would go outside the buckets.
pub fn Split.slid_by(self, amount: Int) -> Split? {
  trial = try @trial.slid_by(amount)
  control = @control else return Split { trial, control: none }
  Split { trial, control: try control.slid_by(amount) }
}

fn BucketRange.slid_by(self, amount: Int) -> BucketRange? {
  BucketRange { first: try Bucket.of(@first + amount), last: try Bucket.of(@last + amount) }
}

// Returns a bucket that this puts in a group that `other` doesn't, or none if there isn't one.
pub fn Split.bucket_outside(self, other: Split) -> Bucket? {
  if @trial.end_outside(other.trial) is some(end) { return end }
  control = try @control
  control.end_outside(other.control else return control.first)
}

fn BucketRange.end_outside(self, other: BucketRange) -> Bucket? {
  if not other.has(@first) { return @first }
  if other.has(@last) { none } else { @last }
}

pub spec fn covers(ranges: [BucketRange], bucket: Int) -> Bool {
  any range in ranges { range.first <= bucket <= range.last }
}

// Returns the unbroken stretches of the buckets that are wanted, lowest first.
pub fn stretches(is_wanted: fn(Bucket) -> Bool) -> List<BucketRange> {
  claim every bucket: Bucket { covers(result, bucket) == is_wanted(bucket) }
  claim every i in 0..result.size {
    every j in 0..i { result[j].last + 1 < result[i].first }
  }

  var found = List<BucketRange>()
  for bucket in 0..=99 {
    if not is_wanted(bucket) { continue }
    if found.last()?.last == bucket - 1 {
      found[found.size - 1].last = bucket
    } else {
      found.push(BucketRange { first: bucket, last: bucket })
    }
  }

  found
}
