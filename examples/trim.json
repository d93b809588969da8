{
  "altitude_km": 400,
  "densities_kg_m3": [1e-12, 4e-12, 1e-11],
  "camera": {"direction": [0, 0, 1], "max_error_deg": 5},
  "boxes": [
    {"name": "6U bus", "size_m": [0.2, 0.1, 0.34], "mass_kg": 7},
    {"name": "telescope", "size_m": [0.08, 0.08, 0.1], "center_m": [0, 0, 0.05], "mass_kg": 0.9}
  ],
  "trim": {"position_m": [0, 0, -0.15], "mass_kg": {"from": 0, "to": 0.5, "count": 11}}
}
