// The steps that a quantity is calculated by.

pub type Label = Text where it.size <= 200

// An original source of error. `uncertainty` is its standard deviation.
pub data Source { value: F64, uncertainty: F64, label: Label = "" }

pub type Step = constant(F64) | source(Frozen<Source>)
