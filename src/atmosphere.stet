// The 1976 U.S. Standard Atmosphere, in pascals and geopotential meters above sea level. The
// formula for the lowest layer alone would be 3 km out at 25 km, which large rockets reach.

data Layer {
  altitude: F64,  // This, the pressure and the temperature are at the layer's base.
  pressure: F64,
  kelvin: F64,
  kelvin_per_meter: F64,
}

const layers = [
  Layer { altitude: 0.0, pressure: 101_325.0, kelvin: 288.15, kelvin_per_meter: -0.0065 },
  Layer { altitude: 11_000.0, pressure: 22_632.06, kelvin: 216.65, kelvin_per_meter: 0.0 },
  Layer { altitude: 20_000.0, pressure: 5_474.889, kelvin: 216.65, kelvin_per_meter: 0.001 },
  Layer { altitude: 32_000.0, pressure: 868.0187, kelvin: 228.65, kelvin_per_meter: 0.0028 },
  Layer { altitude: 47_000.0, pressure: 110.9063, kelvin: 270.65, kelvin_per_meter: 0.0 },
  Layer { altitude: 51_000.0, pressure: 66.93887, kelvin: 270.65, kelvin_per_meter: -0.0028 },
  Layer { altitude: 71_000.0, pressure: 3.95642, kelvin: 214.65, kelvin_per_meter: -0.002 },
]

// Gravity times the molar mass of air, over the gas constant, in kelvins per meter.
const hydrostatic = 9.80665 * 0.0289644 / 8.31432

// The lowest layer continues below sea level.
pub fn pressure_at(altitude: F64) -> F64 {
  layer = layers.last_where(layer => layer.altitude <= altitude) else layers[0]
  rise = altitude - layer.altitude
  if layer.kelvin_per_meter == 0.0 {
    return layer.pressure * (-hydrostatic * rise / layer.kelvin).exp()
  }

  warming = 1.0 + layer.kelvin_per_meter * rise / layer.kelvin
  layer.pressure * warming.pow(-hydrostatic / layer.kelvin_per_meter)
}

pub fn altitude_at(pressure: F64) -> F64 {
  require pressure > 0.0

  layer = layers.last_where(layer => layer.pressure >= pressure) else layers[0]
  ratio = pressure / layer.pressure
  if layer.kelvin_per_meter == 0.0 {
    return layer.altitude - layer.kelvin / hydrostatic * ratio.ln()
  }

  warming = ratio.pow(-layer.kelvin_per_meter / hydrostatic)
  layer.altitude + (warming - 1.0) * layer.kelvin / layer.kelvin_per_meter
}
