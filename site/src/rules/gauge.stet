// The river gauge and its records. Every level is in centimeters on the gauge's own scale.
import json { Json }

// The ends of the scale. No river level is outside them.
pub const bottom = 0
pub const top = 3000

// The level from which the gauge's keepers call the river dangerous.
pub const danger_level = 1950

// These are sample records, loosely modeled on Bahadurabad on the Jamuna. They aren't official.
pub table Flood | year: Int | peak: Int {
  of_1998       | 1998      | 2037
  of_2004       | 2004      | 2018
  of_2017       | 2017      | 2084
  of_2019       | 2019      | 2116
  of_2020       | 2020      | 2079
  of_2022       | 2022      | 1985
}

pub Flood is Json
