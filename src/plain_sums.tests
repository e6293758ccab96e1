// Adds up runs for the plain models, which mustn't use the sums that they check.
import ./series { Run }
import ./tally { Hours }

pub fn hours(runs: [Run]) -> Hours { runs.sum(run => run.tally.hours) }

pub fn faults(runs: [Run]) -> Int { runs.sum(run => run.tally.faults) }
