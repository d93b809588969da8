{"altitude_km": 400, "densities_kg_m3": [3e-12], "damping_n_m_s": 1e-06, "camera": {"direction": [1, 0, 0], "max_error_deg": 10}, "boxes": [{"size_m": [0.2, 0.1, 0.1], "mass_kg": 2.6}], "panels": [{"size_m": [0.1, 0, 0.2], "center_m": [0, 0.05, -0.15], "mass_kg": 0.3}, {"size_m": [0, 0.1, 0.3], "center_m": [0, 0, -0.2], "mass_kg": 0.1}]}
