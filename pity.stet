// Yes-or-no draws whose odds rise after each miss, calibrated to a promised long-run rate.

pub module

import ./src/shape
import ./src/waits

pub type Shape = shape.Shape
pub type BadShape = shape.BadShape
pub type Waits = waits.Waits
