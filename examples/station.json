{
  "name": "Mill Lane",
  "pit": [
    { "shape": "round", "height_m": 1.0, "diameter_m": 2.0, "top_diameter_m": 3.6 },
    { "shape": "round", "height_m": 2.0, "diameter_m": 3.6 },
    { "shape": "rectangular", "height_m": 1.5, "width_m": 5.0, "length_m": 4.0 }
  ],
  "overflow_m": 4.2,
  "high_level_m": 2.6,
  "storm_inflow_lps": 50,
  "pumps": [
    { "name": "P1", "design_lps": 60 },
    { "name": "P2", "design_lps": 60 },
    { "name": "P3", "design_lps": 80 }
  ]
}
