// The jobs that a household can plan.
import ./money { Price }

pub table Job  | label: Str               | noun: Str          | typical_price: Price {
  attic        | "Attic insulation"       | "attic insulation" | 2_400
  walls        | "Wall insulation"        | "wall insulation"  | 5_200
  sealing      | "Draft sealing"          | "draft sealing"    | 900
  heat_pump    | "Heat pump"              | "heat pump"        | 14_000
  water_heater | "Heat pump water heater" | "water heater"     | 3_200
  panel        | "Electrical panel"       | "electrical panel" | 2_800
}
