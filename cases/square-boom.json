{"altitude_km": 500, "densities_kg_m3": [5e-13], "camera": {"direction": [0, 0, 1], "max_error_deg": 15}, "boxes": [{"size_m": [0.1, 0.1, 0.34], "mass_kg": 4}], "boom": {"root_m": [0, 0, -0.17], "direction": [0, 0, -1], "width_m": 0.01, "kg_per_m": 0.02, "tip_mass_kg": 0.2, "length_m": {"from": 1, "to": 1, "count": 1}}}
