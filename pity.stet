// Yes-or-no draws whose odds rise after each miss, calibrated to a promised long-run rate.

pub module

import ./src/chance
import ./src/counter
import ./src/forecast
import ./src/luck
import ./src/refusal
import ./src/report
import ./src/shape
import ./src/tiers
import ./src/waits

pub type Chance = chance.Chance
pub type Roll = chance.Roll
pub type Shape = shape.Shape
pub type Waits = waits.Waits

// What `Chance.new` can fail with.
pub type UnworkableRate = refusal.UnworkableRate
pub type Obstacle = refusal.Obstacle
pub type NotARate = refusal.NotARate
pub type BadShape = shape.BadShape

pub type Tiers = tiers.Tiers
pub type Counter = counter.Counter
pub type Tally = counter.Tally
pub type TierReport = report.TierReport

// What `Tiers.new` and a draw among tiers can fail with.
pub type BadTiers = tiers.BadTiers
pub type WrongCounter = tiers.WrongCounter

pub type Luck = luck.Luck

// What `Luck.new` can fail with.
pub type BadLuck = luck.BadLuck

pub type Forecast = forecast.Forecast
pub type Figure<T> = forecast.Figure<T>

// What a forecast can fail with, besides `WrongCounter`.
pub type BadForecast = forecast.BadForecast
