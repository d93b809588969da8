{"altitude_km": 400, "densities_kg_m3": [5e-12], "camera": {"direction": [0, 0, 1], "max_error_deg": 10}, "damping_n_m_s": 5e-07, "boxes": [{"size_m": [0.1, 0.1, 0.34], "mass_kg": 7.7}, {"size_m": [0.05, 0.05, 0.05], "center_m": [-0.02, 0, 0], "mass_kg": 0.8}], "panels": [{"size_m": [0.3, 0.2, 0], "center_m": [0, 0, -0.3], "mass_kg": 0.06}]}
