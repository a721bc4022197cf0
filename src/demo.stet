// Eight years of made-up readings from three boreholes, for trying the viewer.
import random
import time { Date }

table Site | title: Str | half_metres: Int {
  crest    | "Crest"    | 80  // A shear that's speeding up, and a few bad days in the field.
  abutment | "Abutment" | 60  // Still ground, and a probe that drifts until it's repaired.
  toe      | "Toe"      | 50  // A deep creep, and a shallow one that has stopped.
}

const quarters = 32

// Returns the text of a CSV file.
pub fn readings() -> Text {
  var rng = random.new(7), text = "borehole,date,depth,a0,a180\n"
  for site in Site.all {
    for quarter in 0..quarters {
      date = Date.of(2019 + quarter / 4, 1 + quarter % 4 * 3, rng.between(5, 25))
        else panic("every month has those days")
      for step in 1..=site.half_metres {
        depth = F64(step) / 2.0
        text.add("{site.title},{date},{depth.to_fixed(1)},{pair(site, quarter, depth, edit rng)}\n")
      }
    }
  }

  text
}

fn pair(site: Site, quarter: Int, depth: F64, edit rng: random.Rng) -> Text {
  as_drilled = 220.0 * (depth / 7.0 + F64(Int(site))).sin() + 4.0 * depth
  tilt = as_drilled + 50.0 * shift_in_mm(site, F64(quarter) / 4.0, depth)
  a0 = tilt + 3.0 + 1.5 * rng.normal()
  a180 = 3.0 - tilt + 1.5 * rng.normal() + second_pass_error(site, quarter, depth)
  is_lost = site == :crest and quarter == 17 and 11.0 <= depth <= 11.5
  "{a0.to_fixed(0)},{if is_lost { "ERR" } else { a180.to_fixed(0) }}"
}

fn shift_in_mm(site: Site, years: F64, depth: F64) -> F64 {
  match site {
    :crest => band(depth, 22.5) * (0.7 * years + 0.025 * years.powi(3))
    :abutment => 0.0
    :toe => band(depth, 18.0) * 0.9 * years - band(depth, 6.0) * 1.5 * min(years, 3.0)
  }
}

// The share of a shear's movement that reaches this depth.
fn band(depth: F64, middle: F64) -> F64 { max(1.0 - (depth - middle).abs(), 0.0) }

fn second_pass_error(site: Site, quarter: Int, depth: F64) -> F64 {
  match (site, quarter) {
    (:crest, 9) => 30.0
    (:crest, 23) => 20.0 - depth
    (:crest, 31) => -18.0
    (:abutment, 18..=26) => -5.0 * F64(quarter - 15)
    (:toe, 12) if depth == 12.0 => -260.0
    else => 0.0
  }
}
