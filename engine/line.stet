import ./split { Split }

// A value that's a straight line in the fund. Steps don't change such a value.
pub data Line { base: F64, slope: F64 }

pub inline fn Line.at(self, fund: F64) -> F64 { @base + @slope * fund }

// What it pays at this fund beyond some value, and beyond the margin, which is a share of that
// value.
pub inline fn Line.gain(self, fund: F64, value: F64, margin: F64) -> F64 {
  @at(fund) - value * (1.0 + margin)
}

pub inline fn Line.blended_with(self, paid: Line, split: Split) -> Line {
  Line { base: split.blend(@base, paid.base), slope: split.blend(@slope, paid.slope) }
}
