// What has been written on the sheet, and what follows from it.
import ./assumptions { Assumptions }
import ./bands { find_bands }
import ./bin { Bin, UnitValue }
import ./estimates { Estimates }
import ./samples
import ./scores { Contest, Criterion, Weight, Weights }

pub var written_bin = samples.washers
pub var weights = Weights {}
pub var assumptions = Assumptions {}

// A value that's tried on the ruler shows all over the sheet, but doesn't replace the bin's own.
var tried_value: UnitValue? = none

pub live bin = Bin { ..@written_bin, unit_value: @tried_value else @written_bin.unit_value }
pub live is_trying = @bin.unit_value != @written_bin.unit_value

pub live contest = Contest { estimates: Estimates(@bin, @assumptions), weights: @weights }
pub live winners = @contest.winners(@bin.unit_value)
pub live bands = find_bands(@contest)

pub fn set_bin(changed: Bin) { @written_bin = changed }

pub fn set_unit_value(unit_value: UnitValue) {
  @tried_value = none
  set_bin(Bin { ..@written_bin, unit_value })
}

pub fn try_value(unit_value: UnitValue) { @tried_value = unit_value }

pub fn assume(changed: Assumptions) { @assumptions = changed }

pub fn set_weight(criterion: Criterion, weight: Weight) { @weights.set(criterion, weight) }
