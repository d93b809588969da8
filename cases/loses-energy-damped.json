{"altitude_km": 500, "densities_kg_m3": [1e-12], "camera": {"direction": [0, 0, 1], "max_error_deg": 10}, "boxes": [{"size_m": [0.1, 0.21, 0.2], "mass_kg": 4}], "damping_n_m_s": 1e-06}
