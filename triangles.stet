// A table of amounts by origin and age, which grows one calendar period at a time.

pub module

import ./period

pub type Quarter = period.Quarter

pub type Grain = period.Grain
pub type Period = period.Period
