// Where the light is sampled: a window of time, and the window of frequency that goes with it.
import ./fourier { Plan }

const light_speed_nm_per_ps = 299_792.458
const planck_pj_per_thz = 6.62607015e-10

// Each edge of a window is this many times narrower than the whole.
pub const edges_per_window = 16

// Both windows run from low to high, with zero at sample `size / 2`.
pub type Grid {
  pub readonly size: Size,
  pub readonly window_ps: F64,
  pub readonly center_nm: F64,
  pub readonly plan: Plan,
}

pub fn Grid.new(size: Size, window_ps: F64, center_nm: F64) -> Grid {
  Grid { size, window_ps, center_nm, plan: Plan.new(size) }
}

pub fn Grid.photon_pj(self) -> F64 { planck_pj_per_thz * frequency_thz(@center_nm) }

pub fn Grid.sample_ps(self) -> F64 { @window_ps / F64(@size) }
pub fn Grid.sample_thz(self) -> F64 { 1.0 / @window_ps }
pub fn Grid.window_thz(self) -> F64 { F64(@size) / @window_ps }
pub fn Grid.edge_ps(self) -> F64 { @window_ps / F64(edges_per_window) }
pub fn Grid.time_ps(self, at: Int) -> F64 { F64(at - @size / 2) * @sample_ps() }

// How far a sample's frequency is above the center's.
pub fn Grid.offset_thz(self, at: Int) -> F64 { F64(at - @size / 2) * @sample_thz() }

pub fn frequency_thz(wavelength_nm: F64) -> F64 { light_speed_nm_per_ps / wavelength_nm }

pub fn Grid.wavelength_nm(self, offset_thz: F64) -> F64 {
  light_speed_nm_per_ps / (frequency_thz(@center_nm) + offset_thz)
}

// Converts widths near a wavelength.
pub fn nm_per_thz(wavelength_nm: F64) -> F64 { wavelength_nm / frequency_thz(wavelength_nm) }

expect frequency_thz(1550.0).is_near(193.414, 0.001)
expect nm_per_thz(1550.0).is_near(8.014, 0.001)
expect Grid.new(64, 10.0, 1550.0).wavelength_nm(1.0).is_near(1542.027, 0.001)
