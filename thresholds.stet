// Triggers that fire when the sum of some counters reaches a threshold.

pub module
