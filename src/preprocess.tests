import random
import ./helpers { all_near }

fn even_wavelengths(count: Size) -> Row { List.filled_by(count, i => 850.0 + 2.0 * F64(i)) }

test "scatter correction gives a mean of 0 and a deviation of 1" {
  expect all_near(try correct_scatter([2.0, 4.0, 6.0]), [-1.0, 0.0, 1.0], 1e-12)
}

test "scatter, which shifts and stretches a spectrum, makes no difference" (seed: u32) {
  var rng = random.new(seed)
  spectrum = List.filled_by(20, _ => rng.float())
  shift = rng.normal()
  stretch = 0.1 + 5.0 * rng.float()
  scattered = spectrum.map(value => shift + stretch * value)

  preprocessor = Preprocessor(even_wavelengths(20), 7)
  expect all_near(try preprocessor.apply(scattered), try preprocessor.apply(spectrum), 1e-10)
}

test "huge and tiny numbers keep their shape" {
  scale = each(1e308, 1e-310)
  expect all_near(try correct_scatter([-scale, 0.0, scale]), [-1.0, 0.0, 1.0], 1e-12)
}

test "a flat spectrum has no shape" {
  level = each(0.0, 0.1, -3.3, 1e308)
  expect Preprocessor(even_wavelengths(7), 5).apply(List.filled(7, level)) is none
}

test "even spacing gives Savitzky and Golay's published weights" {
  five = Preprocessor(even_wavelengths(9), 5).kernels
  expect five.map(kernel => Int(kernel.start)) == [0, 0, 0, 1, 2, 3, 4, 4, 4]
  expect all_near(five[4].weights.map(w => w * 35.0), [-3.0, 12.0, 17.0, 12.0, -3.0], 1e-10)
  expect all_near(five[0].weights.map(w => w * 35.0), [31.0, 9.0, -3.0, -5.0, 3.0], 1e-10)

  eleven = Preprocessor(even_wavelengths(11), 11).kernels[5].weights
  published = [-36.0, 9.0, 44.0, 69.0, 84.0, 89.0, 84.0, 69.0, 44.0, 9.0, -36.0]
  expect all_near(eleven.map(w => w * 429.0), published, 1e-10)
}

test "smoothing leaves a parabola alone, however the wavelengths are spaced" {
  rising: Row = [850.0, 851.0, 855.0, 856.5, 870.0, 871.0, 900.0, 1400.0]
  wavelengths = if each(false, true) { rising } else { rising.reversed() }
  parabola = wavelengths.map(x => 2.0 - 0.003 * x + 1e-6 * x * x)
  expect all_near(Preprocessor(wavelengths, 5).smooth(parabola), parabola, 1e-10)
}

test "smoothing damps noise" {
  jagged = List.filled_by(21, i => if i % 2 == 0 { 1.0 } else { -1.0 })
  expect (try Preprocessor(even_wavelengths(21), 11).apply(jagged))[10].abs() < 0.2
}

test is_in_order {
  [1.0, 2.0, 4.0] => true
  [4.0, 2.0, 1.0] => true
  [1.0, 4.0, 2.0] => false
  [1.0, 2.0, 2.0] => false
  [2.0, 2.0, 1.0] => false
}
