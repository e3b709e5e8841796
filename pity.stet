// Yes-or-no draws whose odds rise after each miss, calibrated to a promised long-run rate.

pub module

import ./src/shape

pub type Shape = shape.Shape
pub type BadShape = shape.BadShape
