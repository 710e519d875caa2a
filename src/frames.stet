// Chooses, names and draws the frames that are saved.
import ./caption
import ./drive { Direction }
import ./picture { Picture }
import ./scene { Scene, Site }
import ./survey { Trip }
import ./world { World }

pub type Stride = Int where it >= 1

// Every `stride`th frame, counting both ways from the turnoff, and both ends of the warning.
pub fn to_save(trip: Trip, stride: Stride) -> List<Size> {
  claim every frame in result { frame < trip.pixels.size }

  var chosen = List<Size>()
  for frame in 0..trip.pixels.size {
    is_an_end =
      trip.warning.has(frame) and (frame == trip.warning.start or frame == trip.warning.end - 1)
    if is_an_end or (frame - trip.drive.turnoff) % stride == 0 { chosen.push(frame) }
  }

  chosen
}

pub fn file_name(direction: Direction, frame: Size) -> Text {
  "{direction.name}-{frame.zero_pad(5)}.ppm"
}

// Whether a run could have given a frame this name.
pub fn is_file_name(name: Str) -> Bool {
  (word, some(rest)) = name.cut('-') else return false
  direction = Direction.from_name(word) else return false
  number = rest.trim_suffix(".ppm").to_int() else return false
  frame = Size.of(number) else return false
  name == file_name(direction, frame)
}

pub fn draw(frame: Size, trip: Trip, site: Site, described: Scene, built: World) -> Picture {
  // Above its caption, the picture is the view of this site's lobster from this frame's place. That
  // view has just as many unhidden pixels as were counted.
  spec lobster = built.statue_at(site, described.landmark.height)
  spec eyes = trip.drive.camera_at(frame, described, built.route)
  proved require frame < trip.pixels.size
  proved require survey.is_measured(trip, lobster, trip.drive.direction, described, built)
  claim result.shows(built.render(lobster, eyes), eyes)

  driver = trip.drive.camera_at(frame, described, built.route)
  view = built.render(built.statue_at(site, described.landmark.height), driver)
  if view.landmark_pixels() != trip.pixels[frame] {
    panic("a frame has to show the pixels that were counted for it")
  }

  caption.add_below(picture.of_view(view, driver), frame, trip, described.view.frames_per_second)
}
