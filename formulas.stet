// Writes whole-number formulas as source code for a described target, choosing widths, casts and
// division corrections from the known ranges of the inputs.

pub module

import big { Integer }
import ./core/formula

pub type Extreme = formula.Extreme

pub type Part = formula.Part

pub type Arithmetic = formula.Arithmetic

pub type Operator = formula.Operator

pub type Formula = formula.Formula
pub type Rounding = formula.Rounding

// The input with this name.
pub fn input(name: Str) -> Formula { :input(name) }

pub fn constant(value: i128) -> Formula { :constant(Integer.from_i128(value)) }

// A constant of any size.
pub fn big_constant(take value: Integer) -> Formula { :constant(value) }
