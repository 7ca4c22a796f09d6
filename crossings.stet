// Finds every place where labeled line segments meet, with exact coordinates.

pub module

import ./core/fraction

pub type Fraction = fraction.Fraction
