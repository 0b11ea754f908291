// What a trial found. Reports are saved, so one that doesn't add up can't be made or read back.
import json { Json }
import ./body { Pose }
import ./breeds { Breed }
import ./setup { Feed, Setup }
import ./track { Obstacle, Track }

pub const toys_a_pose = 25
pub const trial_size = 100

// `fell_at` has the obstacle's turn along the track, from 0.
pub type Fate = correct | wrong | fell_at(Int) | fell_elsewhere

pub type Count = Int where 0 <= it <= trial_size

// How many toys met each fate. `fell_at` has a figure for each obstacle.
pub data Tally { correct: Count, wrong: Count, fell_at: List<Count>, fell_elsewhere: Count }

pub fn Tally.toys(self) -> Int { @correct + @wrong + @fell_at.sum() + @fell_elsewhere }

pub fn Tally.new(fates: [Fate], obstacle_count: Size) -> Tally {
  // Each toy is counted once, under its own fate.
  claim result.toys() == fates.size and result.fell_at.size == obstacle_count
  claim result.correct == fates.count(fate => fate == :correct)
  claim result.wrong == fates.count(fate => fate == :wrong)
  claim every turn, fallen in result.fell_at {
    fallen == fates.count(fate => fate == :fell_at(turn))
  }

  var tally = Tally {
    correct: 0,
    wrong: 0,
    fell_at: List.filled(obstacle_count, 0),
    fell_elsewhere: 0,
  }

  for fate in fates {
    match fate {
      :correct => tally.correct += 1
      :wrong => tally.wrong += 1
      :fell_at(turn) => tally.fell_at[turn] += 1
      :fell_elsewhere => tally.fell_elsewhere += 1
    }
  }

  tally
}

// `obstacles` are in the order that a toy meets them, and `rows` in the order of the poses.
// `milliseconds` are the factory's, from the first toy taken to the last one's fate.
pub data Report {
  breed: Breed,
  obstacles: List<Obstacle>,
  feed: Feed,
  rows: List<Tally>,
  milliseconds: u32,
}
  where milliseconds > 0
    and rows.size == 4
    and rows.all(row => row.toys() == toys_a_pose and row.fell_at.size == obstacles.size)

pub Tally is Json
pub Report is Json

pub fn Report.row(self, pose: Pose) -> Tally { @rows[Int(pose)] }

pub fn Report.totals(self) -> Tally {
  Tally {
    correct: @correct(),
    wrong: @wrong(),
    fell_at: List.filled_by(@obstacles.size, turn => @rows.sum(row => row.fell_at[turn])),
    fell_elsewhere: @rows.sum(row => row.fell_elsewhere),
  }
}

pub fn Report.correct(self) -> Int { @rows.sum(row => row.correct) }
pub fn Report.wrong(self) -> Int { @rows.sum(row => row.wrong) }

// Correct toys a minute, in whole tenths. So rates that look the same are the same.
pub fn Report.rate(self) -> Int {
  // It's within half a tenth of the exact rate.
  claim 2 * (result * @milliseconds - @correct() * 600_000).abs() <= @milliseconds

  (@correct() * 600_000 + Int(@milliseconds) / 2) / Int(@milliseconds)
}

pub fn Report.shown_rate(self) -> Text { "{@rate() / 10}.{@rate() % 10}" }

pub fn Report.summary(self) -> Text {
  "{@correct()} correct, {@wrong()} wrong, {@shown_rate()} a minute"
}

pub fn Report.is_clean(self) -> Bool {
  claim result == (@rows.any(row => row.correct > 0) and @rows.all(row => row.wrong == 0))

  @correct() > 0 and @wrong() == 0
}

pub fn Report.setup(self) -> Setup { Setup { track: Track(@obstacles), feed: @feed } }

pub fn Report.has_setup_of(self, other: Report) -> Bool {
  @obstacles == other.obstacles and @feed == other.feed
}
