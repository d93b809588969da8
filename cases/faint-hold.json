{"altitude_km": 500, "densities_kg_m3": [1e-12], "damping_n_m_s": 0.0001, "camera": {"direction": [0, 0, 1], "max_error_deg": 30}, "boxes": [{"size_m": [0.5, 0.5, 0.6], "mass_kg": 60}], "boom": {"root_m": [0, 0, -0.3], "direction": [0, 0, -1], "width_m": 0.005, "kg_per_m": 0.03, "tip_mass_kg": 0.05, "length_m": {"from": 2, "to": 2, "count": 1}}, "trim": {"position_m": [0.2, 0, -0.25], "mass_kg": {"from": 0, "to": 1, "count": 2}}}
