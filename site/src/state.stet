// What has been written on the sheet, and what follows from it.
import ./assumptions { Assumptions }
import ./bands { find_bands }
import ./bin { Bin, UnitValue }
import ./estimates { Estimates }
import ./samples
import ./scores { Contest, Criterion, Weight, Weights }

pub var bin = samples.washers
pub var weights = Weights {}
pub live assumptions = Assumptions {}

pub live contest = Contest { estimates: Estimates(@bin, @assumptions), weights: @weights }
pub live winners = @contest.winners(@bin.unit_value)
pub live bands = find_bands(@contest)

pub fn set_bin(changed: Bin) { @bin = changed }

pub fn set_unit_value(unit_value: UnitValue) { set_bin(Bin { ..@bin, unit_value }) }

pub fn set_weight(criterion: Criterion, weight: Weight) { @weights.set(criterion, weight) }
