{
  "wavelength_nm": 1550,
  "window_ps": 40,
  "samples": 1024,
  "parts": [
    {"type": "amplifier", "length_m": 1, "beta2_ps2_per_km": 20, "gamma_per_w_km": 3,
     "gain_db": 15, "saturation_pj": 80, "bandwidth_nm": 40},
    {"type": "fiber", "length_m": 4, "beta2_ps2_per_km": -22, "gamma_per_w_km": 1.3},
    {"type": "tap", "fraction": 0.5},
    {"type": "absorber", "depth": 0.8, "saturation_w": 100},
    {"type": "filter", "bandwidth_nm": 20}
  ]
}
