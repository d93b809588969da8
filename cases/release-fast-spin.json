{"altitude_km": 500, "densities_kg_m3": [0], "camera": {"direction": [0, 0, 1], "max_error_deg": 10}, "boxes": [{"size_m": [0.2, 0.1, 0.34], "mass_kg": 6}], "damping_n_m_s": 0.008, "release": {"within_orbits": 12, "states": [{"turning_deg_s": [0, 3, 0]}, {"yaw_pitch_roll_deg": [0, 20, 0], "turning_deg_s": [0, -3, 0]}]}}
