// Runs the package and the plain versions side by side, through random histories.
import random { Rng }
import readmodel {
  Batch, Behind, Feed, Gap, Missing, Model, NoSuchVersion, NotOffered, Numbered, Offer, Parked,
  Pushed, Rejected, Report, View,
}
import ./plain { Job, PlainFeed, PlainModel, PlainView, Rules, too_hard }

// How large a history is. `most_sent` limits each delivery, and a replay's page is about twice
// that.
data Shape { log_size: Int, most_keys: Int, most_sent: Int, steps: Int }

// In the first, many small steps overlap. In the second, one call deals with many keys and gaps.
const shapes = [
  Shape { log_size: 40, most_keys: 4, most_sent: 4, steps: 135 },
  Shape { log_size: 240, most_keys: 24, most_sent: 120, steps: 34 },
]

fn key_of(job: Job, rules: Rules) -> Int? {
  if rules.ignores(job) { none } else { job.owner % rules.key_count }
}

// Half of the versions ignore only owner 0. The rest have two choices, so that they often agree.
fn ignored_owner(edit rng: Rng) -> Int { max(rng.below(4) - 1, 0) }

// A row lists the numbers that were applied to it, so it shows any repeat or change of order.
fn fold(row: List<Int>?, job: Job, skill: Int) -> List<Int>? {
  if job.difficulty > skill { fail Rejected { reason: too_hard(job, skill) } }
  (row else []) + [job.number]
}

fn label_of(version: Int) -> Text { "rules {version}" }

fn offer_for(view: PlainView) -> Offer<Job, Int, List<Int>> {
  rules = view.rules
  Offer { label: label_of(view.version), key_of: key_of(_, rules), fold: fold(_, _, rules.skill) }
}

fn numbers_in(gaps: [Gap]) -> List<Int> {
  gaps.flat_map(gap => List.filled_by(gap.last - gap.first + 1, offset => gap.first + offset))
}

type Trial {
  shape: Shape,
  rng: Rng,
  log: List<Job>,
  second: Int = 0,
  feed: Feed<Job>,
  model: Model<Job, Int, List<Int>>,
  plain_feed: PlainFeed,
  plain: PlainModel,
  // The rules that each version was started with.
  rules: Map<Int, Rules>,
  // The versions that were allowed to drop events while they were being rebuilt.
  allowed: List<Int> = [],
  // Every batch so far, any of which may be delivered again.
  batches: List<Batch<Job>> = [],
}

fn Trial.new(seed: u64, shape: Shape) -> Trial {
  var rng = random.new(seed)
  patience = rng.below(4)
  rules = Rules { key_count: shape.most_keys - 1, ignored: ignored_owner(edit rng), skill: 1 }
  log = List.filled_by(shape.log_size, at => {
    Job {
      number: at + 1,
      owner: rng.below(shape.most_keys + 1),
      difficulty: max(rng.below(14) - 11, 0),
    }
  })

  Trial {
    shape,
    rng,
    log,
    feed: Feed.new(1s * patience),
    model: Model.new(key_of(_, rules), fold(_, _, rules.skill), label_of(1)),
    plain_feed: PlainFeed { patience },
    plain: PlainModel { live: PlainView { version: 1, rules } },
    rules: Map.of_pairs([(1, rules)]),
  }
}

fn Trial.events(self, numbers: [Int]) -> List<Numbered<Job>> {
  numbers.map(number => Numbered { number, event: @log[number - 1] })
}

fn Trial.step(edit self) {
  match @rng.below(27) {
    0..=6 => @receive()
    7..=14 => @replay()
    15 => if @rng.choice(@batches) is some(batch) { @apply(copy batch) }
    16 | 17 => @retry()
    18 => @rebuild()
    19 | 20 => @allow_dropping()
    21 => @restart_feed()
    22 => @restart_model()
    23..=25 => @push()
    else => if @rng.below(4) == 0 {
      @model.cancel_rebuild()
      @plain = PlainModel { live: @plain.live }
    }
  }
}

// Sends some numbers from around the feed's position. Now and then the model misses the batch.
fn Trial.receive(edit self) {
  @second += @rng.below(2)
  most = @shape.most_sent
  nearby = List.filled_by(@rng.below(most + 1), _ => @feed.position - 2 + @rng.below(most + 4))
  numbers = nearby.filter(number => 1 <= number <= @log.size)
  late = numbers.filter(number => @plain_feed.given_up.has(number))
  given_up_before = @plain_feed.given_up.size

  received = @feed.receive(@events(numbers), MonotonicTime.distant_past() + 1s * @second)
  expect received.batch.events == @events(@plain_feed.receive(numbers, @second))
  expect received.late == late
  expect numbers_in(received.gaps) == @plain_feed.given_up[given_up_before..]
  expect numbers_in(@feed.gaps_given_up()) == @plain_feed.given_up

  highest = @plain_feed.arrivals.keys().max() else 0
  awaited = @log.map(job => job.number).filter(number => {
    @plain_feed.position < number < highest and not @plain_feed.arrivals.has(number)
  })

  expect @feed.highest == highest and numbers_in(@feed.open_gaps()) == awaited
  if @rng.below(10) == 0 { @batches.push(received.batch) } else { @apply(received.batch) }
}

// Reads a page from a store that has some of the late events, and that rarely loses another.
fn Trial.replay(edit self) {
  after = @model.replay_position()
  expect after == (@plain.next?.position else @plain.live.position)
  var page = List<Int>()
  for job in @log[after..].first_items(@rng.below(2 * @shape.most_sent + 4)) {
    one_in = if @plain_feed.given_up.has(job.number) { 2 } else { 7 * @shape.most_sent + 2 }
    if @rng.below(one_in) != 0 { page.push(job.number) }
  }

  usable = page.filter(number => number <= @plain_feed.position)
  owed = @plain_feed.arrivals.keys()
    .filter(number => after < number <= (usable.last() else @plain_feed.position))
  @rng.shuffle(edit page)
  if owed.filter(number => not usable.has(number)).min() is some(number) {
    expect @feed.replay(after, @events(page)) fails Missing { number }
    return
  }

  batch = @feed.replay(after, @events(page))
  expect batch.after == after and batch.events == @events(usable)
  @apply(batch)
}

fn Trial.apply(edit self, batch: Batch<Job>) {
  @batches.push(batch)
  if batch.after > @plain.live.position {
    position = @plain.live.position
    expect @model.apply(batch) fails Behind(behind) and behind.position == position
    return
  }

  jobs = batch.events.map(each => each.event)
  var parked = newly_parked(edit @plain.live, batch.after, jobs)
  if edit @plain.next is some(next) { parked.append(newly_parked(edit next, batch.after, jobs)) }
  @expect_report(@model.apply(batch), parked)
}

// Applies jobs, and returns the keys that they parked.
fn newly_parked(edit view: PlainView, after: Int, jobs: [Job]) -> List<Parked<Int>> {
  before = view.stuck_on()
  view.apply(after, jobs)
  view.stuck_on().filter(each => not before.has(each))
}

fn Trial.retry(edit self) {
  skill = @rng.below(3)
  edit view = if @rng.below(3) > 0 and edit @plain.next is some(next) { next } else { @plain.live }
  view.retry(skill)
  parked = view.stuck_on()
  @expect_report(@model.retry(view.version, fold(_, _, skill)), parked)
}

// Mostly names a job that a key is parked on, or else one that's behind it, or else any job.
fn Trial.push(edit self) {
  skill = @rng.below(3)
  edit view = if @rng.below(2) > 0 and edit @plain.next is some(next) { next } else { @plain.live }
  choices: List<Int> = match @rng.below(4) {
    0 | 1 => view.stuck_on().map(each => each.number)
    2 => view.parked.map(job => job.number)
    else => []
  }

  number = @rng.choice(choices) else (1 + @rng.below(@log.size))
  job = @log[number - 1]
  pushed = @model.push(view.version, number, fold(_, _, skill))
  if view.parked.has(job) {
    expect pushed.went_through == view.push(job, skill)
    parked = view.stuck_on().filter(each => each.key == view.key(job))
    @expect_report(pushed.report, parked)
  } else {
    expect pushed
      == Pushed<Int> { went_through: false, report: Report { parked: [], took_over: false } }
  }
}

fn Trial.rebuild(edit self) {
  rules = Rules {
    key_count: 1 + @rng.below(@shape.most_keys),
    ignored: ignored_owner(edit @rng),
    skill: @rng.below(3),
  }

  version = @rules.size + 1
  expect @model.rebuild(key_of(_, rules), fold(_, _, rules.skill), label_of(version)) == version
  @rules[version] = rules
  @plain = PlainModel { live: @plain.live, next: PlainView { version, rules } }
}

// Names the newest version, the one before it or one that's still to come.
fn Trial.allow_dropping(edit self) {
  version = max(@rules.size - 1 + @rng.below(3), 1)
  if version == @plain.next?.version {
    @allowed.push(version)
    @plain.allowed = version
    @expect_report(@model.allow_dropping(version), [])
  } else if version == @plain.live.version {
    expect @model.allow_dropping(version) == Report<Int> { parked: [], took_over: false }
  } else {
    expect @model.allow_dropping(version) fails NoSuchVersion(refused)
      and refused.version == version
  }
}

// The new process has another clock, and perhaps another patience.
fn Trial.restart_feed(edit self) {
  patience = @rng.below(4)
  @second = @rng.below(100)
  @feed = Feed<Job>.restore(@feed.save(), 1s * patience)
  @plain_feed.restart(patience)
}

// Now and then, the rebuild's label isn't offered.
fn Trial.restart_model(edit self) {
  var offers = [offer_for(@plain.live)].list(), left_out: NotOffered? = none
  if @plain.next is some(next) and @rng.below(5) == 0 {
    left_out = NotOffered { version: next.version, label: label_of(next.version) }
    @plain = PlainModel { live: @plain.live }
  }

  if @plain.next is some(next) { offers.push(offer_for(next)) }
  @rng.shuffle(edit offers)
  restored = Model<Job, Int, List<Int>>.restore(@model.save(), offers)
  expect restored.left_out == left_out
  expect restored.model.live.rows().keys() == @model.live.rows().keys()
  @model = take restored.model
}

fn Trial.expect_report(edit self, report: Report<Int>, parked: [Parked<Int>]) {
  expect report.parked == parked
  expect report.took_over == @plain.settle()
}

fn expect_same(view: View<Job, Int, List<Int>>, plain: PlainView, shape: Shape) {
  expect view.version == plain.version and view.position == plain.position
  expect view.rows() == plain.rows()
  expect view.parked() == plain.stuck_on()
  expect numbers_in(view.skipped_gaps()) == plain.skipped
  for key in 0..shape.most_keys {
    expect view.is_parked(key) == plain.parked.any(job => plain.key(job) == key)
  }

  for number in 1..=shape.log_size { expect view.visibility(number) == plain.visibility(number) }
}

// A reader's calls answer from the live version, whatever state a rebuild is in.
fn expect_reads(model: Model<Job, Int, List<Int>>, live: PlainView, shape: Shape) {
  rows = live.rows()
  for key in 0..shape.most_keys { expect model.get(key) == rows.get(key) }
  for number in 1..=shape.log_size {
    expect model.visibility(number) == live.visibility(number)
    expect model.is_visible(number) == (live.visibility(number) == :visible)
  }
}

fn Trial.expect_agreement(self) {
  expect_same(@model.live, @plain.live, @shape)
  expect_reads(@model, @plain.live, @shape)
  expect @model.blocker == @plain.blocker
  expect @model.next?.version == @plain.next?.version
  if (@model.next, @plain.next) is (some(next), some(plain)) { expect_same(next, plain, @shape) }
}

// Returns the numbers in a reader's rows, which have to be the visible writes, once and in order.
fn Trial.checked_rows(self) -> List<Int> {
  rows = List.filled_by(@shape.most_keys, key => @model.get(key) else [])
  expect rows.all(row => row.is_sorted())

  in_rows = rows.flat_map(row => row).sorted()
  keyed = @log.filter(job => not @rules[@model.live.version].ignores(job))
  visible = keyed.filter(job => @model.is_visible(job.number))
  expect in_rows == visible.map(job => job.number)
  in_rows
}

test "a feed and a model agree with the plain versions" (seed: u64) {
  shape = each(shapes)
  var trial = Trial.new(seed, shape)
  for _ in 0..shape.steps {
    trial.step()
    trial.expect_agreement()
  }
}

// This looks only at what a reader gets, so it doesn't share a mistake with the plain versions.
test "a reader never sees a write twice, out of order, too soon or vanish" (seed: u64) {
  shape = each(shapes)
  var trial = Trial.new(seed, shape), seen = List<Int>(), was_parked = List<Int>()
  for _ in 0..shape.steps {
    was_live = trial.model.live.version
    trial.step()
    version = trial.model.live.version
    rules = trial.rules[version]

    // Only a takeover that was allowed to can lose writes, and only those that it has no key for.
    if version != was_live and trial.allowed.has(version) {
      seen.retain(number => not rules.ignores(trial.log[number - 1]))
      was_parked.retain(number => not rules.ignores(trial.log[number - 1]))
    }

    in_rows = trial.checked_rows()
    expect seen.all(number => in_rows.has(number))
    seen = copy in_rows

    parked =
      trial.log.map(job => job.number).filter(number => trial.model.visibility(number) == :parked)
    expect was_parked.all(number => parked.has(number) or in_rows.has(number))
    was_parked = parked
  }
}

test "whichever saves are restored together, no event is applied twice or out of order" (
  seed: u64,
) {
  shape = each(shapes)
  var trial = Trial.new(seed, shape), past = [trial].list()
  for _ in 0..shape.steps {
    trial.step()
    if trial.rng.below(4) == 0 { past.push(trial) }
    if trial.rng.below(15) == 0 {
      (of_feed, of_model) = (past[trial.rng.below(past.size)], past[trial.rng.below(past.size)])
      trial = Trial {
        ..of_model,
        rng: trial.rng,
        feed: of_feed.feed,
        plain_feed: of_feed.plain_feed,
      }

      trial.restart_feed()
      trial.restart_model()
    }

    _ = trial.checked_rows()
    trial.expect_agreement()
  }
}
