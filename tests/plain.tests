// Slow and obvious versions of a feed and a model, which deal with one number at a time. They call
// nothing of the package's.
import readmodel { Parked, Visibility }

// In these tests an event fails unless the fold's skill is at least its difficulty.
pub data Job { number: Int, owner: Int, difficulty: Int }

// How a version treats jobs. It spreads them over `key_count` keys, and has no key for those of
// owner 0 or of the owner `ignored`.
pub data Rules { key_count: Int, ignored: Int, skill: Int }

pub fn Rules.ignores(self, job: Job) -> Bool { job.owner == 0 or job.owner == @ignored }

pub fn too_hard(job: Job, skill: Int) -> Text { "job {job.number} is too hard for skill {skill}" }

pub data PlainFeed {
  patience: Int,
  position: Int = 0,
  // Every time that it has been given. The greatest is the one that counts.
  times: List<Int> = [],
  // The second at which each number first came, if it came in time.
  arrivals: Map<Int, Int> = Map(),
  given_up: List<Int> = [],
}

// The times so far mean nothing after a restart.
pub fn PlainFeed.restart(edit self, patience: Int) {
  @patience = patience
  @times.clear()
}

// Returns the numbers that are released.
pub fn PlainFeed.receive(edit self, numbers: [Int], time: Int) -> List<Int> {
  // After a restart, each wait begins again.
  if @times.is_empty() {
    for number in @arrivals.keys() { @arrivals[number] = time }
  }

  @times.push(time)
  now = @times.max() else panic("a time was just added")
  for number in numbers {
    if number > @position and not @arrivals.has(number) { @arrivals[number] = now }
  }

  var released = List<Int>()
  loop {
    next = @position + 1
    if @arrivals.has(next) {
      released.push(next)
    } else if @arrivals.any((number, at) => number > next and now - at >= @patience) {
      @given_up.push(next)
    } else {
      return released
    }

    @position = next
  }
}

pub data PlainView {
  version: Int,
  rules: Rules,
  position: Int = 0,
  applied: List<Job> = [],
  parked: List<Job> = [],
  skipped: List<Int> = [],
  keyless: List<Int> = [],
  // The skill of the push that last failed on each job, until that job is tried again.
  pushed_with: Map<Int, Int> = Map(),
}

pub fn PlainView.key(self, job: Job) -> Int { job.owner % @rules.key_count }

pub fn PlainView.apply(edit self, after: Int, jobs: [Job]) {
  if after > @position { return }
  while jobs.any(job => job.number > @position) {
    @position += 1
    match jobs.first_where(job => job.number == @position) {
      some(job) => @attempt(job)
      none => @skipped.push(@position)
    }
  }
}

pub fn PlainView.retry(edit self, skill: Int) {
  @rules.skill = skill
  @pushed_with.clear()
  for job in replace(edit @parked, []) { @attempt(job) }
}

// Returns whether the job, which has to be parked, went through.
pub fn PlainView.push(edit self, job: Job, skill: Int) -> Bool {
  of_its_key = @parked.filter(other => @key(other) == @key(job))
  if of_its_key.any(other => other.number < job.number) { return false }
  if job.difficulty > skill {
    @pushed_with[job.number] = skill
    return false
  }

  @applied.push(job)
  @parked.retain(other => not of_its_key.has(other))
  for other in of_its_key {
    if other != job { @attempt(other) }
  }

  @parked.sort_by(other => other.number)
  true
}

fn PlainView.attempt(edit self, job: Job) {
  if @rules.ignores(job) {
    @keyless.push(job.number)
    return
  }

  is_behind_another = @parked.any(other => @key(other) == @key(job))
  if is_behind_another or job.difficulty > @rules.skill {
    @parked.push(job)
  } else {
    @applied.push(job)
  }
}

// Returns the numbers that were applied to each key, in the order in which that was done.
pub fn PlainView.rows(self) -> Map<Int, List<Int>> {
  var rows = Map<Int, List<Int>>()
  for job in @applied { rows.get_or_insert(@key(job), []).push(job.number) }
  rows
}

pub fn PlainView.visibility(self, number: Int) -> Visibility {
  if number > @position { return :pending }
  if @skipped.has(number) { return :skipped }
  if @parked.any(job => job.number == number) { :parked } else { :visible }
}

// Returns the job that each parked key is stuck on.
pub fn PlainView.stuck_on(self) -> List<Parked<Int>> {
  firsts = @parked.filter(
    job => not @parked.any(other => @key(other) == @key(job) and other.number < job.number)
  )

  firsts.map(job => {
    Parked {
      version: @version,
      key: @key(job),
      number: job.number,
      reason: too_hard(job, @pushed_with.get(job.number) else @rules.skill),
    }
  })
}

pub data PlainModel {
  live: PlainView,
  next: PlainView? = none,
  blocker: Int? = none,
  // The version that's allowed to drop jobs.
  allowed: Int? = none,
}

// Returns whether the rebuild took over.
pub fn PlainModel.settle(edit self) -> Bool {
  @blocker = none
  next = @next else return false
  if next.position < @live.position { return false }
  keyed = (@live.applied + @live.parked).map(job => job.number)
  for number in 1..=@live.position {
    (was, now) = (@live.visibility(number), next.visibility(number))
    is_dropped = next.keyless.has(number) and keyed.has(number)
    if (is_dropped and @allowed != next.version)
        or (was == :visible and now != :visible)
        or (was == :parked and now == :skipped) {
      @blocker = number
      return false
    }
  }

  @live = next
  @next = none
  true
}
