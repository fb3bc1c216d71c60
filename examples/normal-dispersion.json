{
  "wavelength_nm": 1030,
  "window_ps": 60,
  "samples": 2048,
  "parts": [
    {"type": "fiber", "length_m": 3, "beta2_ps2_per_km": 23, "gamma_per_w_km": 4.7},
    {"type": "amplifier", "length_m": 0.6, "beta2_ps2_per_km": 23, "gamma_per_w_km": 4.7,
     "gain_db": 30, "saturation_pj": 400, "bandwidth_nm": 40},
    {"type": "fiber", "length_m": 1, "beta2_ps2_per_km": 23, "gamma_per_w_km": 4.7},
    {"type": "absorber", "depth": 0.7, "saturation_w": 300},
    {"type": "tap", "fraction": 0.7},
    {"type": "filter", "bandwidth_nm": 8}
  ]
}
