import ./drive { Drive }
import ./samples { plan_of, scene_of, stretch }
import ./world { World }

test "a PPM has its header, and then three bytes for each pixel" {
  picture = Picture { width: 2, height: 1, pixels: [pixel_of(srgb(0x414243)), [100, 101, 102]] }
  expect picture.to_ppm() == "P6\n2 1\n255\nABCdef".bytes
}

// The lobster's dark eyes are its least red part, and still redder than the yellow center line.
fn is_red(pixel: Pixel) -> Bool { F64(pixel[0]) > 1.5 * F64(pixel[1]) }

test "the sky is blue, the road is gray, and the red pixels are the ones that were counted" {
  described = scene_of(plan_of([stretch(300)]), 200)
  built = World(described)
  statue = built.statue_at(described.sites[0], 8)
  driver = Drive(described, :outbound).camera_at(70, described, built.route)
  pixels = of_view(built.render(statue, driver), driver).pixels

  (sky, road) = (pixels[320], pixels[359 * 640 + 320])
  expect sky[2] > 200 and sky[2] >= sky[0] and road.all(level => 70 < level < 110)

  expect pixels.count(is_red) == built.count_pixels(statue, driver)
}

test "haze never hides a lobster that's counted, however far off it is" {
  described = scene_of(plan_of([stretch(300)]), 200)
  built = World(described)
  (giant, speck) =
    (built.statue_at(described.sites[0], 500), built.statue_at(described.sites[0], 0.1))
  eye = Point { x: -each(3000.0, 8000.0, 50_000.0), y: 0, z: 250 }
  driver = Camera(eye, Point { x: 1, y: 0, z: 0 }, 160, 160, 10)
  shown = of_view(built.render(giant, driver), driver).pixels
  empty = of_view(built.render(speck, driver), driver).pixels

  var standing_out = 0
  for index, pixel in shown {
    if [0, 1, 2].any(part => (Int(pixel[part]) - Int(empty[index][part])).abs() >= 24) {
      standing_out += 1
    }
  }

  expect standing_out > 0 and standing_out == built.count_pixels(giant, driver)
}

test "a lobster on the driver's right is on the picture's right, above the horizon" {
  var described = scene_of(plan_of([stretch(300)]), 200)
  described.sites[0].lift = 2
  built = World(described)
  driver = Drive(described, :outbound).camera_at(70, described, built.route)
  pixels = of_view(built.render(built.statue_at(described.sites[0], 8), driver), driver).pixels
  expect pixels.any(is_red)
  for index, pixel in pixels {
    if is_red(pixel) { expect index % 640 > 320 and index / 640 < 180 }
  }
}
