{"altitude_km": 400, "densities_kg_m3": [3.2e-12], "damping_n_m_s": 9e-07, "camera": {"direction": [0, 0, 1], "max_error_deg": 10}, "boxes": [{"size_m": [0.1, 0.1, 0.34], "mass_kg": 7.635}, {"size_m": [0.05, 0.05, 0.05], "center_m": [-0.005, 0, -0.016], "mass_kg": 0.531}], "panels": [{"size_m": [0.3, 0.2, 0], "center_m": [0.152, 0, -0.259], "mass_kg": 0.253}], "release": {"within_orbits": 30, "states": [{"yaw_pitch_roll_deg": [0, -1, 0]}, {"yaw_pitch_roll_deg": [0, 1, 0]}]}}
