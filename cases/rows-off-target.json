{"altitude_km": 500, "densities_kg_m3": [1e-13, 5e-13], "camera": {"direction": [1, 0, 0], "max_error_deg": 10}, "boxes": [{"size_m": [0.2, 0.1, 0.34], "mass_kg": 6}]}
