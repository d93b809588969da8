{"altitude_km": 500, "densities_kg_m3": [1e-13, 4e-13], "damping_n_m_s": 2e-05, "camera": {"direction": [-0.15, 0.08, 1], "max_error_deg": 10}, "boxes": [{"name": "bus", "size_m": [0.2, 0.1, 0.34], "mass_kg": 6}, {"name": "battery", "size_m": [0.08, 0.06, 0.04], "center_m": [0.04, 0.02, 0.07], "yaw_pitch_roll_deg": [20, 10, 35], "mass_kg": 0.9}], "panels": [{"name": "wing", "size_m": [0.25, 0, 0.15], "center_m": [-0.15, 0.1, -0.12], "yaw_pitch_roll_deg": [30, 15, -20], "mass_kg": 0.2}], "drag_coefficient": 2.6, "boom": {"root_m": [0, 0, -0.17], "direction": [0.15, -0.08, -1], "width_m": 0.01, "kg_per_m": 0.03, "tip_mass_kg": 0.3, "length_m": {"from": 1, "to": 3, "count": 3}}}
