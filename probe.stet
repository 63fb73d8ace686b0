// Whether a pond's probe can be believed, and what to go by when it can't.

import ./oxygen { MgPerLiter }

pub type ProbeWatch {
  // A reading that's more than this above each of the last two believed ones has jumped.
  pub readonly jump: MgPerLiter,

  // Readings are stuck once they've stayed within the band of their first for the stuck time.
  pub readonly band: MgPerLiter,
  pub readonly stuck_time: Duration,

  // How long a believed reading can stand in for later ones that aren't believed.
  pub readonly grace: Duration,
}

// These aren't cases of SetupError, since a program that matches on all of those would no longer
// compile.
pub type WatchError = jump_not_positive | negative_band | stuck_time_not_positive | negative_grace

pub WatchError is Shown {
  fn text(self) -> Text {
    match self {
      :jump_not_positive => "a probe watch's jump must be above zero"
      :negative_band => "a probe watch's band can't be negative"
      :stuck_time_not_positive => "a probe watch's stuck time must be above zero"
      :negative_grace => "a probe watch's grace time can't be negative"
    }
  }
}

pub fn ProbeWatch.new(
  jump: MgPerLiter,
  band: MgPerLiter,
  stuck_time: Duration,
  grace: Duration,
) -> ProbeWatch fails WatchError {
  claim succeeds == (jump > 0 and band >= 0 and stuck_time > 0s and grace >= 0s)
  claim if succeeds {
    result.jump == jump
      and result.band == band
      and result.stuck_time == stuck_time
      and result.grace == grace
  }

  if jump <= 0 { fail :jump_not_positive }
  if band < 0 { fail :negative_band }
  if stuck_time <= 0s { fail :stuck_time_not_positive }
  if grace < 0s { fail :negative_grace }
  ProbeWatch { jump, band, stuck_time, grace }
}
