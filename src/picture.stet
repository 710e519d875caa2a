// Colors a rendered view, and writes it as a PPM.
import shading { Rgb, srgb }
import ./camera { Camera }
import ./canvas { Canvas, Hit }
import ./mesh { Point }

pub type Pixel = [u8; 3]

// The pixels go row by row, from the top left.
pub data Picture { width: Size, height: Size, pixels: List<Pixel> }
  where pixels.size == width * height

const haze = srgb(0xd3e4ee)
const zenith = srgb(0x4a90dc)
const haze_distance = 1800.0
const least_landmark_clearness = 0.5

fn sky_toward(ray: Point) -> Rgb {
  way = ray.normalize_or_zero().to_f32()
  blue = haze.mix(zenith, shading.sqrt(shading.smoothstep(0, 0.45, way.z)))
  overhead = way.xy() * (1 / (max(way.z, 0) + 0.12))
  billow = 0.6 * shading.noise(overhead * 1.3)
    + 0.27 * shading.noise(overhead * 3.1)
    + 0.13 * shading.noise(overhead * 7.7)
  cloud = shading.smoothstep(0.56, 0.78, billow) * shading.smoothstep(0.02, 0.12, way.z)
  blue.mix(shading.white, 0.9 * cloud)
}

// Haze only tints the picture. It plays no part in what's counted, so it mustn't wash the landmark
// out.
fn color_of(hit: Hit, view: Canvas) -> Rgb {
  surface = view.shapes[hit.shape].surface
  var clearness = (-(hit.depth / haze_distance).pow(1.5)).exp()
  if surface.is_landmark { clearness = max(clearness, least_landmark_clearness) }
  haze.mix(surface.color, F32(clearness))
}

pub fn pixel_of(color: Rgb) -> Pixel {
  bytes = color.opaque().to_packed().le_bytes()
  [bytes[0], bytes[1], bytes[2]]
}

// The color of what the canvas shows at one place.
pub fn pixel_at(view: Canvas, driver: Camera, line: Size, column: Size) -> Pixel {
  pixel_of(match view.rows[line][column] {
    some(shown) => color_of(shown, view)
    none => sky_toward(driver.ray(view.window.left + column, view.window.top + line))
  })
}

// Whether the picture begins with the canvas, and has each of its pixels in its own place.
pub spec fn Picture.shows(self, view: Canvas, driver: Camera) -> Bool {
  @width == view.window.width()
    and @height >= view.window.height()
    and every index in 0..view.window.width() * view.window.height() {
      pixel_at(view, driver, index / @width, index % @width) returns _
        and @pixels[index] == pixel_at(view, driver, index / @width, index % @width)
    }
}

pub fn of_view(view: Canvas, driver: Camera) -> Picture {
  claim result.shows(view, driver) and result.height == view.window.height()

  (width, height) = (view.window.width(), view.window.height())
  pixels =
    List.filled_by(width * height, index => pixel_at(view, driver, index / width, index % width))
  Picture { width, height, pixels }
}

pub fn Picture.to_ppm(self) -> List<u8> {
  claim result
    == "P6\n{@width} {@height}\n255\n".bytes
      + @pixels.flat_map(pixel => [pixel[0], pixel[1], pixel[2]])

  var bytes = "P6\n{@width} {@height}\n255\n".into_bytes()
  for pixel in @pixels { bytes.extend(pixel) }
  bytes
}
