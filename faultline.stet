// Finds the faults that break a redundant system, by reading why its successful runs succeeded.

pub module

import ./lineage

pub type Fault = lineage.Fault
pub type Fact = lineage.Fact
pub type Lineage = lineage.Lineage
