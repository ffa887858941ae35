// Joins two live streams by key and time.

pub module

import ./core/gap
import ./core/promise

pub type Gap = gap.Gap
pub type Promise = promise.Promise
