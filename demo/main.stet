// A tour of the package: a one-in-five chance, a rate that's refused, and a three-tier loot table.

import pity { Chance, Tiers, UnworkableRate, Waits }
import random
import unicode

// The tiers, rarest first.
table Rarity | mark: Str {
  legendary  | "L"
  epic       | "e"
  rare       | "r"
}

fn percent(share: F64) -> Text { "{(100.0 * share).to_fixed(2)}%" }

fn print_table(rows: [List<Text>]) {
  alignments = List<unicode.Align>.filled_by(rows[0].size, i => if i == 0 { :left } else { :right })
  Console.print(unicode.format_table(rows, alignments))
}

const wait_headings: List<Text> = ["mean wait", "median", "99% within", "longest"]

fn wait_cells(waits: Waits) -> List<Text> {
  longest = if waits.longest is some(draws) { "{draws}" } else { "-" }
  [waits.mean.to_fixed(1), "{waits.quantile(0.5)}", "{waits.quantile(0.99)}", longest]
}

fn compare_shapes() {
  var rows: List<List<Text>> = [["one in five", "start"] + wait_headings]
  for (name, chance) in [
    ("plain dice", Chance.new(0.2, :flat)),
    ("flat, limit 7", Chance.new(0.2, :flat, limit: 7)),
    ("linear", Chance.new(0.2, :linear)),
    ("doubling", Chance.new(0.2, :geometric(2.0))),
  ] {
    rows.push([name, percent(chance.start)] + wait_cells(chance.waits()))
  }

  print_table(rows)
}

fn ask_for_too_little() {
  Console.print("5% with at most 9 misses in a row:")
  _ = Chance.new(0.05, limit: 9) catch UnworkableRate(refusal) { Console.print("{refusal}\n") }
}

fn open_boxes() {
  loot = Tiers.new([
    Chance.new(0.016, :ramp(after: 72, step: 0.06), limit: 89),
    Chance.new(0.13, :linear, limit: 9),
    Chance.new(0.3, :flat, limit: 4),
  ])

  var rows: List<List<Text>> = [["tier", "rate", "paid late"] + wait_headings]
  for tier, report in loot.report() {
    name = Rarity.all[tier].name
    rows.push([name, percent(report.rate), percent(report.late_share)] + wait_cells(report.waits))
  }

  print_table(rows)

  var rng = random.new(2027)
  for player in ["Ann", "Bob", "Cyd"] {
    var counter = loot.new_counter(), line = "{player}  "
    for _ in 0..90 {
      won = loot.draw(edit counter, edit rng)
      line.add(if won is some(tier) { Rarity.all[tier].mark } else { "." })
    }

    Console.print(line)
  }
}

fn main() {
  compare_shapes()
  ask_for_too_little()
  open_boxes()
}
