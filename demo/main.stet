// Reports the best gold in one short hole. Depths are in centimeters, and grades are in parts per
// billion, of which 1000 make a gram per tonne.

import corestretch { Hole, Rules, Sample }

type Meters = Decimal(2)
type GramsPerTonne = Decimal(3)

const samples = [
  Sample { from: 4000, to: 4150, grade: 120 },
  Sample { from: 4150, to: 4250, grade: 3400 },
  Sample { from: 4250, to: 4400, grade: 310 },  // Poor rock, which the next sample pays for.
  Sample { from: 4400, to: 4450, grade: 9800 },
  // The core from 44.50 m to 45.20 m was lost.
  Sample { from: 4520, to: 4600, grade: 5100 },
  Sample { from: 4600, to: 4900, grade: 40 },
  Sample { from: 4900, to: 5000, grade: 1250 },
]

fn main() {
  hole = Hole.new(samples, cutoff: 500)
  report("The whole hole, above 0.5 g/t:", hole, 0, 5000)
  report("From 42 m to 45.50 m:", hole, 4200, 4550)

  // A hole is built for one cutoff, so another cutoff takes another Hole.
  report("The whole hole, above 3 g/t:", Hole.new(samples, cutoff: 3000), 0, 5000)

  rules = Rules { least_length: 200, most_waste: 150, top_cut: 8000 }
  published = Hole.with_rules(samples, cutoff: 500, rules: rules)
  report("At least 2 m, with at most 1.5 m of waste in a row, cut to 8 g/t:", published, 0, 5000)
}

fn report(title: Str, hole: Hole, from: Int, to: Int) {
  Console.print(title)
  for stretch in hole.best_few(from, to, 3) {
    length = Meters.units(stretch.length)
    grade = GramsPerTonne.units(stretch.average_grade)
    Console.print("  {length} m at {grade} g/t from {Meters.units(stretch.from)} m")
    if hole.uncut_average(stretch) is some(uncut) and uncut != stretch.average_grade {
      Console.print("    {GramsPerTonne.units(uncut)} g/t uncut")
    }
  }
}
