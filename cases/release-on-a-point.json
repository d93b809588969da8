{"altitude_km": 400, "densities_kg_m3": [1e-12], "damping_n_m_s": 1e-06, "camera": {"direction": [0, 0, 1], "max_error_deg": 10}, "boxes": [{"size_m": [0.1, 0.2, 0.21], "mass_kg": 5}], "release": {"within_orbits": 30, "states": [{}, {"yaw_pitch_roll_deg": [90, 5, 0]}]}}
