// Limits the work that's wasted on patches which come to nothing, so that a log packs in seconds.
//
// Each point of a wide split can lead to much the same long guess, which fails again and again. So
// failed guesses may only take so much work, and a little more for each seed. Seeds are passed over
// while that's spent, which still leaves a try for some of every depth. Work is counted and not
// timed, so that a log packs to the same bytes on any machine.

// Work is counted in samples. Trying a patch on this many points takes about as long as one.
const points_per_sample = 5

const spare_at_first = 1_500_000
const spare_per_seed = 10

// Rough bark has a great many small guesses that fail, so there only those that take more than this
// count.
const free_on_bark = 2000

// What one guess took: the samples that it was fitted to, and the points that it was then tried on.
pub data Work { samples: Int, points: Int = 0 }

pub type Budget { spare: Int }

pub fn Budget.new() -> Budget { Budget { spare: spare_at_first } }

// Adds the next seed's share, and returns whether that seed may be tried.
pub fn Budget.admit_seed(edit self) -> Bool {
  @spare += spare_per_seed
  @spare >= 0
}

pub fn Budget.charge_failure(edit self, work: Work, is_on_bark: Bool) {
  amount = work.samples + work.points / points_per_sample
  if not is_on_bark or amount > free_on_bark { @spare -= amount }
}
