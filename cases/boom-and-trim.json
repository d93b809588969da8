{"altitude_km": 500, "densities_kg_m3": [2e-13], "damping_n_m_s": 2e-05, "camera": {"direction": [0, 0, 1], "max_error_deg": 3}, "boxes": [{"name": "bus", "size_m": [0.2, 0.1, 0.34], "mass_kg": 6}, {"name": "battery", "size_m": [0.08, 0.06, 0.04], "center_m": [0.04, 0.02, 0.07], "yaw_pitch_roll_deg": [20, 10, 35], "mass_kg": 0.9}], "boom": {"root_m": [0, 0, -0.17], "direction": [0, 0, -1], "width_m": 0.01, "kg_per_m": 0.03, "tip_mass_kg": 0.3, "length_m": {"from": 1, "to": 2, "count": 2}}, "trim": {"position_m": [-0.1, -0.05, 0.15], "mass_kg": {"from": 0, "to": 0.6, "count": 3}}}
