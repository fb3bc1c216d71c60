// A cavity file for the other tests, with coarse steps and short waits so that it runs quickly.

pub const quick_laser = """
  \{
    "wavelength_nm": 1550, "window_ps": 20, "samples": 512,
    "settling": \{"hold_trips": 20, "max_trips": 100},
    "steps": \{"max_length_m": 0.5, "max_phase_rad": 0.1},
    "parts": [
      \{"type": "amplifier", "length_m": 1, "beta2_ps2_per_km": 20, "gamma_per_w_km": 3,
        "gain_db": 12, "saturation_pj": 80, "bandwidth_nm": 40},
      \{"type": "fiber", "length_m": 4, "beta2_ps2_per_km": -22, "gamma_per_w_km": 1.3},
      \{"type": "tap", "fraction": 0.5},
      \{"type": "absorber", "depth": 0.8, "saturation_w": 100},
      \{"type": "filter", "bandwidth_nm": 20}
    ]
  }
  """
