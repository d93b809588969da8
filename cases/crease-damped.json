{"altitude_km": 400, "densities_kg_m3": [1e-12], "damping_n_m_s": 1e-06, "camera": {"direction": [0, 0, 1], "max_error_deg": 10}, "boxes": [{"size_m": [0.1, 0.1, 0.1], "mass_kg": 1.3}], "panels": [{"size_m": [0, 0.1, 0.2], "center_m": [0, 0.1, 0], "mass_kg": 0.3}]}
