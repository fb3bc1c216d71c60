#!/usr/bin/env python3
"""Compares the built program's settled pulse with that of a second, slow solver.

This one follows README.md's equations by another method, Runge-Kutta in the interaction picture,
and starts from a smooth pulse. The cavity uses every effect, so a wrong sign or unit shows.
"""
import cmath
import json
import math
import os
import subprocess

SAMPLES, WINDOW, WAVELENGTH, PUMP = 256, 12.0, 1550.0, 1.25
LIGHT_SPEED = 299792.458
DT = WINDOW / SAMPLES
OFFSETS = [(k if k < SAMPLES / 2 else k - SAMPLES) / WINDOW for k in range(SAMPLES)]
PARTS = [
    {"type": "amplifier", "length_m": 1, "beta2_ps2_per_km": 20, "gamma_per_w_km": 3,
     "beta3_ps3_per_km": 0.1, "loss_db_per_km": 200,
     "gain_db": 9, "saturation_pj": 80, "bandwidth_nm": 40},
    {"type": "fiber", "length_m": 4, "beta2_ps2_per_km": -22, "gamma_per_w_km": 1.3,
     "beta3_ps3_per_km": 0.5, "loss_db_per_km": 50},
    {"type": "tap", "fraction": 0.4},
    {"type": "absorber", "depth": 0.7, "saturation_w": 100, "fixed_loss": 0.03,
     "recovery_ps": 0.2},
    {"type": "filter", "bandwidth_nm": 20, "center_nm": 1552, "order": 2},
]


def transform(values, sign):
    if len(values) == 1:
        return values
    even, odd = transform(values[::2], sign), transform(values[1::2], sign)
    odd = [x * cmath.exp(sign * 2j * math.pi * k / len(values)) for k, x in enumerate(odd)]
    return [a + b for a, b in zip(even, odd)] + [a - b for a, b in zip(even, odd)]


def to_spectrum(field):
    return transform(field, 1)


def to_field(spectrum):
    return [x / SAMPLES for x in transform(spectrum, -1)]


def energy(field):
    return sum(abs(x) ** 2 for x in field) * DT


def passband(center_nm, width_nm, order):
    center = LIGHT_SPEED / center_nm - LIGHT_SPEED / WAVELENGTH
    width = LIGHT_SPEED * width_nm / center_nm**2
    return [0.5 ** (abs(2 * (f - center) / width) ** (2 * order)) for f in OFFSETS]


def fiber(part, field):
    steps = 12
    h = part["length_m"] / steps
    loss = math.log(10 ** (part["loss_db_per_km"] / 10_000))
    gain = math.log(10 ** (PUMP * part.get("gain_db", 0) / 10)) / part["length_m"]
    band = passband(WAVELENGTH, part.get("bandwidth_nm", math.inf), 1)
    phases = [part["beta2_ps2_per_km"] / 2000 * w**2 + part["beta3_ps3_per_km"] / 6000 * w**3
              for w in (2 * math.pi * f for f in OFFSETS)]
    half_step = [cmath.exp((1j * phase - loss / 2) * h / 2) for phase in phases]

    def disperse(spectrum):
        return [x * factor for x, factor in zip(spectrum, half_step)]

    def slope(spectrum):
        now = to_field(spectrum)
        kerr = to_spectrum([1j * part["gamma_per_w_km"] / 1000 * abs(x) ** 2 * x for x in now])
        saturated = gain / (1 + energy(now) / part.get("saturation_pj", math.inf))
        return [k + saturated * b / 2 * x for k, b, x in zip(kerr, band, spectrum)]

    def moved(spectrum, length, direction):
        return [x + length * d for x, d in zip(spectrum, direction)]

    spectrum = to_spectrum(field)
    for _ in range(steps):
        middle = disperse(spectrum)
        k1 = disperse(slope(spectrum))
        k2 = slope(moved(middle, h / 2, k1))
        k3 = slope(moved(middle, h / 2, k2))
        k4 = slope(disperse(moved(middle, h, k3)))
        blend = [a + 2 * b + 2 * c for a, b, c in zip(k1, k2, k3)]
        spectrum = moved(disperse(moved(middle, h / 6, blend)), h / 6, k4)
    return to_field(spectrum)


def absorber(part, field):
    substeps = 50
    loss, passed = part["depth"], []
    for before, x in zip([0] + field, field):
        for k in range(substeps):
            power = abs(before) ** 2 + (abs(x) ** 2 - abs(before) ** 2) * (k + 0.5) / substeps
            rate = (part["depth"] - loss * (1 + power / part["saturation_w"])) / part["recovery_ps"]
            loss += rate * DT / substeps
        passed.append(x * math.sqrt(1 - part["fixed_loss"] - loss))
    return passed


def settled_output():
    field = [10 / math.cosh((k - SAMPLES / 2) * DT / 0.3) for k in range(SAMPLES)]
    for _ in range(50):
        for part in PARTS:
            if part["type"] == "tap":
                output = [x * math.sqrt(part["fraction"]) for x in field]
                field = [x * math.sqrt(1 - part["fraction"]) for x in field]
            elif part["type"] == "filter":
                band = passband(part["center_nm"], part["bandwidth_nm"], part["order"])
                field = to_field([x * math.sqrt(b) for x, b in zip(to_spectrum(field), band)])
            elif part["type"] == "absorber":
                field = absorber(part, field)
            else:
                field = fiber(part, field)
        drift = max(range(SAMPLES), key=lambda k: abs(field[k])) - SAMPLES // 2
        field = field[drift:] + field[:drift]
    return output


def half_maximum_points(values):
    powers = [abs(x) ** 2 for x in values]
    half = max(powers) / 2
    points = [k + (half - a) / (b - a) - SAMPLES / 2
              for k, (a, b) in enumerate(zip(powers, powers[1:])) if (a < half) != (b < half)]
    return points[0], points[-1]


with open("cavity.json", "w") as file:
    json.dump({"wavelength_nm": WAVELENGTH, "window_ps": 40, "samples": 1024, "parts": PARTS}, file)
command = [os.environ["PROGRAM"], "run", "cavity.json", "--pump", str(PUMP), "--json"]
figures = json.loads(subprocess.check_output(command))["figures"]

output = settled_output()
spectrum = to_spectrum(output)
start, end = half_maximum_points(output)
low, high = half_maximum_points(spectrum[SAMPLES // 2:] + spectrum[:SAMPLES // 2])
center_nm = LIGHT_SPEED / (LIGHT_SPEED / WAVELENGTH + (low + high) / 2 / WINDOW)
for name, expected, tolerance in [
    ("energy_pj", energy(output), 0.005),
    ("duration_ps", (end - start) * DT, 0.005),
    ("bandwidth_thz", (high - low) / WINDOW, 0.005),
    ("center_nm", center_nm, 1e-5),
]:
    print(name, figures[name], expected)
    assert math.isclose(figures[name], expected, rel_tol=tolerance), name
