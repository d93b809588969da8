{"altitude_km": 550, "densities_kg_m3": [1e-13, 5e-13], "damping_n_m_s": 0.0001, "camera": {"direction": [0, 0, 1], "max_error_deg": 10}, "boxes": [{"size_m": [0.34, 0.1, 0.2], "mass_kg": 7}, {"size_m": [0.09, 0.08, 0.05], "center_m": [0.06, 0, 0.05], "mass_kg": 1}], "panels": [{"size_m": [0.3, 0, 0.2], "center_m": [-0.32, 0, 0], "mass_kg": 0.3}], "boom": {"root_m": [0, 0, -0.1], "direction": [0, 0, -1], "width_m": 0.01, "kg_per_m": 0.03, "tip_mass_kg": 0.3, "length_m": {"from": 0, "to": 4, "count": 5}}}
