// Whether a pond's probe can be believed, and what to go by when it can't.

import ./oxygen { MgPerLiter, Oxygen }

pub type ProbeWatch {
  // A reading that's more than this above each of the last two believed ones has jumped.
  pub readonly jump: MgPerLiter,

  // Readings are stuck once they've stayed within the band of their first for the stuck time. That
  // first one becomes the stuck level, and any later reading within the band of it is stuck too.
  pub readonly band: MgPerLiter,
  pub readonly stuck_time: Duration,

  // How long a believed reading can stand in for later ones that aren't believed.
  pub readonly grace: Duration,
}
  claim @jump > 0 and @band >= 0 and @stuck_time > 0s and @grace >= 0s

// These aren't cases of SetupError, since a program that matches on all of those would no longer
// compile.
pub type WatchError = jump_not_positive | negative_band | stuck_time_not_positive | negative_grace

pub WatchError is Shown {
  fn text(self) -> Text {
    match self {
      :jump_not_positive => "a probe watch's jump must be above zero"
      :negative_band => "a probe watch's band can't be negative"
      :stuck_time_not_positive => "a probe watch's stuck time must be above zero"
      :negative_grace => "a probe watch's grace time can't be negative"
    }
  }
}

pub fn ProbeWatch.new(
  jump: MgPerLiter,
  band: MgPerLiter,
  stuck_time: Duration,
  grace: Duration,
) -> ProbeWatch fails WatchError {
  claim succeeds == (jump > 0 and band >= 0 and stuck_time > 0s and grace >= 0s)
  claim if succeeds {
    result.jump == jump
      and result.band == band
      and result.stuck_time == stuck_time
      and result.grace == grace
  }

  if jump <= 0 { fail :jump_not_positive }
  if band < 0 { fail :negative_band }
  if stuck_time <= 0s { fail :stuck_time_not_positive }
  if grace < 0s { fail :negative_grace }
  ProbeWatch { jump, band, stuck_time, grace }
}

pub type Verdict = missing | jumped | stuck | believed

// The verdict on a reading, and the oxygen to plan for, which is none if there's nothing to go by.
internal data Judgment { verdict: Verdict, oxygen: Oxygen? }

internal data Reading { oxygen: Oxygen, at: MonotonicTime }

// Where the probe was last found frozen. A stray reading ends a stretch, but this outlasts it.
internal data StuckLevel {
  oxygen: Oxygen,
  has_believed_since: Bool = false,  // Whether a reading was believed since the last stuck one.
}

// What a watched pond remembers of its readings.
internal data History {
  last_believed: Reading? = none,
  believed_before: Oxygen? = none,
  stretch_start: Reading? = none,
  stuck_level: StuckLevel? = none,
}

// Judges a reading, and remembers it for the next.
internal fn ProbeWatch.judge(
  self,
  edit history: History,
  reading: Oxygen?,
  at: MonotonicTime,
) -> Judgment {
  claim result.verdict == (old history).verdict_for(self, reading, at)
  claim result.oxygen
    == if result.verdict is :believed {
      reading
    } else {
      (old history).stand_in_for(self, reading, at)
    }

  claim history.follows(old history, self, reading, at)

  verdict = @record(edit history, reading, at)
  oxygen = if verdict is :believed { reading } else { @stand_in(history, reading, at) }
  Judgment { verdict, oxygen }
}

// Adds a reading to the history, and returns the verdict on it.
fn ProbeWatch.record(self, edit history: History, reading: Oxygen?, at: MonotonicTime) -> Verdict {
  oxygen = reading else return :missing

  // This comes first, since a jumped reading counts in a stretch too.
  first = @first_in_stretch(history, Reading { oxygen, at })
  history.stretch_start = first

  if @has_jumped(history, oxygen) { return :jumped }

  // A stretch that has lasted the stuck time is stuck, and its level replaces any earlier one.
  if at - first.at >= @stuck_time {
    history.stuck_level = StuckLevel { oxygen: first.oxygen }
    return :stuck
  }

  // A reading that's back at the level is stuck at once, and the count of believed ones restarts.
  if edit history.stuck_level is some(level) and @is_in_band(oxygen, level.oxygen) {
    level.has_believed_since = false
    return :stuck
  }

  history.believe(Reading { oxygen, at })
  :believed
}

fn History.believe(edit self, reading: Reading) {
  @believed_before = @last_believed?.oxygen
  @last_believed = reading

  // It takes two believed readings to forget the stuck level, since one may be a stray.
  level = @stuck_level else return
  @stuck_level = if level.has_believed_since {
    none
  } else {
    StuckLevel { ..level, has_believed_since: true }
  }
}

// Returns the first reading of the stretch that this one is in.
fn ProbeWatch.first_in_stretch(self, history: History, reading: Reading) -> Reading {
  first = history.stretch_start else return reading
  if @is_in_band(reading.oxygen, first.oxygen) { first } else { reading }
}

fn ProbeWatch.is_in_band(self, oxygen: Oxygen, level: Oxygen) -> Bool {
  (oxygen - level).abs() <= @band
}

// It takes two believed readings, so that one stray low doesn't make the true ones look jumped.
fn ProbeWatch.has_jumped(self, history: History, oxygen: Oxygen) -> Bool {
  last = history.last_believed else return false
  oxygen - max(last.oxygen, history.believed_before else last.oxygen) > @jump
}

// The doubted reading may be true, so the stand-in is never above it.
fn ProbeWatch.stand_in(self, history: History, doubted: Oxygen?, at: MonotonicTime) -> Oxygen? {
  last = try history.last_believed
  if at - last.at >= @grace { return none }
  min(last.oxygen, doubted else last.oxygen)
}

// Claims use the definitions below in place of the code above, so that a slip in that is caught.

internal spec fn History.verdict_for(
  self,
  watch: ProbeWatch,
  reading: Oxygen?,
  at: MonotonicTime,
) -> Verdict {
  oxygen = reading else return :missing
  if @last_believed is some(last)
      and oxygen.units > last.oxygen.units + watch.jump.units
      and (if @believed_before is some(before) {
        oxygen.units > before.units + watch.jump.units
      } else {
        true
      }) {
    return :jumped
  }

  if @long_stretch_for(watch, oxygen, at) is not none { return :stuck }
  if @stuck_level is some(level) and watch.is_near(level.oxygen, oxygen) {
    :stuck
  } else {
    :believed
  }
}

// The first reading of this one's stretch, if that has lasted the stuck time.
spec fn History.long_stretch_for(
  self,
  watch: ProbeWatch,
  oxygen: Oxygen,
  at: MonotonicTime,
) -> Oxygen? {
  first = @stretch_start else return none
  if not watch.is_near(first.oxygen, oxygen) { return none }
  if at - first.at >= watch.stuck_time { first.oxygen } else { none }
}

internal spec fn History.stand_in_for(
  self,
  watch: ProbeWatch,
  reading: Oxygen?,
  at: MonotonicTime,
) -> Oxygen? {
  last = @last_believed else return none
  if not (at - last.at < watch.grace) { return none }
  if reading is some(doubted) and doubted < last.oxygen { doubted } else { last.oxygen }
}

// Any reading outside the band begins a stretch, and only a believed one joins the last two. Only a
// stuck one sets the stuck level, and the second believed one since then forgets it.
internal spec fn History.follows(
  self,
  before: History,
  watch: ProbeWatch,
  reading: Oxygen?,
  at: MonotonicTime,
) -> Bool {
  oxygen = reading else return self == before
  verdict = before.verdict_for(watch, reading, at)
  continues = before.stretch_start is some(first) and watch.is_near(first.oxygen, oxygen)
  old_level = before.stuck_level?.oxygen
  level: Oxygen? = match verdict {
    :stuck => before.long_stretch_for(watch, oxygen, at) else old_level
    :believed if before.has_believed_since_stuck() => none
    else => old_level
  }

  is_one_believed =
    verdict is :believed or (verdict is :jumped and before.has_believed_since_stuck())
  @stretch_start == (if continues { before.stretch_start } else { Reading { oxygen, at } })
    and @stuck_level?.oxygen == level
    and @has_believed_since_stuck() == (level is not none and is_one_believed)
    and if verdict is :believed {
      @last_believed == Reading { oxygen, at } and @believed_before == before.last_believed?.oxygen
    } else {
      @last_believed == before.last_believed and @believed_before == before.believed_before
    }
}

// There's a stuck level, and a reading has been believed since the last stuck one.
internal spec fn History.has_believed_since_stuck(self) -> Bool {
  @stuck_level is some(level) and level.has_believed_since
}

internal spec fn ProbeWatch.is_near(self, level: Oxygen, oxygen: Oxygen) -> Bool {
  level.units - @band.units <= oxygen.units <= level.units + @band.units
}
