// The machine on which a trial tries one setup, out of sight. It has a wheel, a track and toys of
// its own, but no hopper or way back, since each toy goes along just once.
import random
import ./body { Body, Pose }
import ./breeds { Breed, outline_of }
import ./deck { exit }
import ./gauges { Gauges }
import ./hopper { Dealer }
import ./ledger { is_right_side_up }
import ./proofs/tolerance { marches_within, over_tolerance, under_tolerance }
import ./report { Fate, Report, Tally, trial_size }
import ./setup { Feed, Setup }
import ./toy { Toy }
import ./track { Track }

// Every trial feeds its toys in these poses, in this order, so luck plays no part.
const poses = dealt_poses()

fn dealt_poses() -> List<Pose> {
  var dealer = Dealer(), rng = random.new(1), dealt = List<Pose>()
  for _ in 0..trial_size {
    dealer.deal(edit rng)
    dealt.push(dealer.dealt)
  }

  dealt
}

type Stage = waiting | on_wheel | on_track | done(Fate)

// The wheel takes the first toy at the time 0.0, and last took one at `taken_at`.
pub type Trial {
  breed: Breed,
  track: Track,
  feed: Feed,
  toys: List<Toy>,
  stages: List<Stage>,
  gauges: Gauges = Gauges(),
  time: F64 = 0.0,
  taken_at: F64? = none,
}
  claim @toys.size == trial_size and @stages.size == trial_size
  // A toy's fate agrees with its simulated body, which stays as it was when it met that fate.
  claim every id, stage in @stages {
    if stage is :done(fate) { is_fate_of(fate, @toys[id].body) }
  }

spec fn is_fate_of(fate: Fate, body: Body) -> Bool {
  match fate {
    :correct => body.at.x >= exit and marches_within(body, over_tolerance)
    :wrong => body.at.x >= exit and not marches_within(body, under_tolerance)
    :fell_at(_) | :fell_elsewhere => not (body.at.x >= exit)
  }
}

pub fn Trial.new(breed: Breed, setup: Setup) -> Trial {
  Trial {
    breed,
    // This forgets the order in which the obstacles were fitted.
    track: Track(setup.track.in_order()),
    feed: setup.feed,
    toys: poses.map(pose => Toy(Body.posed(pose, hopper.hub), 0.0)),
    stages: List.filled(trial_size, Stage.waiting),
  }
}

// How many toys have met their fates.
pub fn Trial.progress(self) -> Int { @stages.count(stage => stage is :done(_)) }

pub fn Trial.run_until(edit self, progress: Int) {
  require progress <= trial_size

  while @progress() < progress { @step() }
}

fn Trial.step(edit self) {
  claim identical((@breed, @track, @feed), (old @breed, old @track, old @feed))

  // A toy meets one fate, and is then left alone.
  claim every id, stage in old @stages {
    if stage is :done(_) { @stages[id] == stage and identical(@toys[id], old @toys[id]) }
  }

  // It's judged in the very step that takes it to the exit.
  claim every id, stage in old @stages {
    if stage == :on_track and @toys[id].body.at.x >= exit {
      @stages[id] is :done(:correct | :wrong)
    }
  }

  @load_wheel()
  ids = @marching()
  var bodies = ids.map(id => @toys[id].body)
  deck.carry(edit bodies, @breed, @track, edit @time)
  spec loaded = self
  for i, id in ids {
    invariant every other in 0..trial_size {
      if ids[..i].has(other) { is_followed(self, other) } else { is_untouched(loaded, self, other) }
    }

    @follow(id, bodies[i])
  }

  @unload_wheel()
}

spec fn is_untouched(before: Trial, after: Trial, id: Int) -> Bool {
  identical((after.stages[id], after.toys[id]), (before.stages[id], before.toys[id]))
}

// Whether a toy that was on the track has been judged, if it has reached the exit.
spec fn is_followed(trial: Trial, id: Int) -> Bool {
  trial.stages[id] is :done(_)
    or trial.stages[id] == :on_track and not (trial.toys[id].body.at.x >= exit)
}

fn Trial.marching(self) -> List<Int> {
  claim every id: Int { result.has(id) == (@stages.get(id) == :on_track) }
  claim every later in 0..result.size {
    every earlier in 0..later { result[earlier] < result[later] }
  }

  var ids = List<Int>()
  for id, stage in @stages {
    if stage is :on_track { ids.push(id) }
  }

  ids
}

fn Trial.load_wheel(edit self) {
  if not @feed.is_due(@taken_at, @time) or @stages.has(:on_wheel) { return }
  if @marching().any(id => hopper.blocks_wheel(@toys[id].body)) { return }
  next = @stages.find(:waiting) else return
  (@stages[next], @taken_at) = (:on_wheel, @time)
}

fn Trial.unload_wheel(edit self) {
  (some(id), some(taken_at)) = (@stages.find(:on_wheel), @taken_at) else return
  if @time - taken_at < hopper.feeding_seconds { return }
  (@stages[id], @toys[id]) = (:on_track, Toy(@toys[id].body, @time))
}

// The deck has moved a toy, which is now this body.
fn Trial.follow(edit self, id: Int, body: Body) {
  proved require @stages.get(id) == :on_track
  claim identical((@breed, @track, @feed), (old @breed, old @track, old @feed))
  claim is_followed(self, id)
  claim every other in 0..trial_size { other == id or is_untouched(old self, self, other) }

  @gauges.follow(id, body, @toys[id].body.at.x, @track, @feed, @time)
  @toys[id].body = body
  @toys[id].note_headway(@time)
  if body.at.x >= exit {
    @stages[id] =
      :done(if is_right_side_up(body.angle, body.is_mirrored) { :correct } else { :wrong })
  } else if @toys[id].mishap(outline_of(@breed), @track, @time) is not none {
    @stages[id] = :done(@fall_of(id))
  }
}

// A fall belongs to the obstacle whose card would count it.
fn Trial.fall_of(self, id: Int) -> Fate {
  obstacle = @gauges.obstacle_met_by(id) else return :fell_elsewhere
  :fell_at(@track.in_order().find(obstacle) else panic("a trial's track never changes"))
}

// The fates so far of the toys that were fed in this pose.
fn Trial.fates_of(self, pose: Pose) -> List<Fate> {
  claim every fate: Fate { result.count(met => met == fate) == @count_of(pose, fate) }

  var fates = List<Fate>()
  for id, stage in @stages {
    if poses[id] == pose and stage is :done(fate) { fates.push(fate) }
  }

  fates
}

spec fn Trial.count_of(self, pose: Pose, fate: Fate) -> Int {
  range_list(0, trial_size).count(id => poses[id] == pose and @stages[id] == :done(fate))
}

spec fn Trial.is_counted_in(self, row: Tally, pose: Pose) -> Bool {
  row.correct == @count_of(pose, :correct)
    and row.wrong == @count_of(pose, :wrong)
    and every turn, fallen in row.fell_at { fallen == @count_of(pose, :fell_at(turn)) }
}

fn Trial.row(self, pose: Pose, obstacle_count: Size) -> Tally {
  claim @is_counted_in(result, pose)

  Tally(@fates_of(pose), obstacle_count)
}

pub fn Trial.report(self) -> Report {
  require @progress() == trial_size

  // Each toy is in the row of the pose that it was fed in, and in the column of its fate.
  claim every pose: Pose { @is_counted_in(result.row(pose), pose) }

  obstacles = @track.in_order()
  Report {
    breed: @breed,
    obstacles,
    feed: @feed,
    rows: Pose.all.map(pose => @row(pose, obstacles.size)),
    milliseconds: u32((@time * 1000.0).round().to_int() else panic("the time is a number")),
  }
}
