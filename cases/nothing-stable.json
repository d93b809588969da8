{"altitude_km": 400, "densities_kg_m3": [1e-12, 3e-12], "camera": {"direction": [1, 1, 1], "max_error_deg": 1}, "boxes": [{"name": "bus", "size_m": [0.2, 0.1, 0.34], "mass_kg": 6}, {"name": "battery", "size_m": [0.08, 0.06, 0.04], "center_m": [0.04, 0.02, 0.07], "yaw_pitch_roll_deg": [20, 10, 35], "mass_kg": 0.9}], "panels": [{"name": "wing", "size_m": [0.25, 0, 0.15], "center_m": [-0.15, 0.1, -0.12], "yaw_pitch_roll_deg": [30, 15, -20], "mass_kg": 0.2}], "trim": {"position_m": [0, 0, 0.1], "mass_kg": {"from": 0, "to": 0.2, "count": 2}}}
