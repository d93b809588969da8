{"altitude_km": 400, "densities_kg_m3": [2e-12], "camera": {"direction": [0, 0, 1], "max_error_deg": 10}, "boxes": [{"size_m": [0.2, 0.1, 0.34], "mass_kg": 6}], "panels": [{"size_m": [0.3, 0, 0.2], "center_m": [0.13, 0, -0.16], "mass_kg": 0.2}]}
