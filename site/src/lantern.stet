// The lantern that lamps are built in. It has a shutter for each band, and some may be jammed, so
// it decides which lamps are available.
import ./light { Band, Lamp, Level, band_count, darkness }

// A jammed shutter has the level that it's stuck at.
pub data Lantern { jams: [Level?; band_count] = [none; band_count] }

pub fn Lantern.jam(self, band: Band) -> Level? { @jams[Int(band)] }

pub fn Lantern.can_make(self, lamp: Lamp) -> Bool {
  claim result == every band: Band { @jam(band) is none or @jam(band) == lamp.level(band) }

  Band.all.all(band => (@jam(band) else lamp.level(band)) == lamp.level(band))
}

// The lamp that someone gets by trying to set the shutters as they are in `wanted`.
pub fn Lantern.nearest(self, wanted: Lamp) -> Lamp {
  claim @can_make(result)
  claim every band: Band {
    @jam(band) is not none or result.level(band) == wanted.level(band)
  }

  var lamp = darkness
  for at in 0..band_count { lamp.levels[at] = @jams[at] else wanted.levels[at] }
  lamp
}

test "a jammed shutter stays where it is" {
  lantern = Lantern { jams: [0, none, none, 2, none, none, none, none] }
  wanted = Lamp.of([:violet, :red])
  expect not lantern.can_make(wanted)
  expect lantern.nearest(wanted) == Lamp { levels: [0, 0, 0, 2, 0, 0, 0, 4] }
}
