{"altitude_km": 500, "densities_kg_m3": [0], "camera": {"direction": [0, 0, 1], "max_error_deg": 10}, "boxes": [{"size_m": [0.1002, 0.1, 0.1004], "mass_kg": 1.3}], "release": {"within_orbits": 1, "states": [{}, {"yaw_pitch_roll_deg": [0, 6, 0]}, {"yaw_pitch_roll_deg": [0, 20, 0]}, {"turning_deg_s": [0, 0.006, 0]}, {"yaw_pitch_roll_deg": [0, 0, 180]}]}}
