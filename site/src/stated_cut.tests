import ./samples { dialed, off_center }
import ./units { micron }

test "a metric dial's cut is stated to the nearest figure in inches, unless that isn't safe" {
  // 0.1 mm is 393.7 of the last digit, and half of it 196.9.
  for (offset, leeway, diameter, radius) in [
    (100, 5, 394, 197), (89, 5, 393, 196), (247, 15, 393, 196),
  ] {
    job = dialed(off_center(:shaft, offset, leeway), :diameter, 100)
    expect stated_cut(job, :imperial, Cut { radius: 50 * micron, graduations: 1 })
      == StatedCut { diameter: diameter * 254, radius: radius * 254 }
  }

  // 0.04 mm is 157.48, and here it's the least that's safe.
  job = dialed(off_center(:shaft, 51, 5), :diameter, 40)
  expect stated_cut(job, :imperial, Cut { radius: 20 * micron, graduations: 1 }).diameter
    == 158 * 254
}
