// Where things are in the picture, in the units of its viewBox.
import ../rules/gate { Chute, height_count }

pub const width = 860
pub const height = 870

pub const chute_spacing = 100
pub const band_height = 88

pub const waiting_y = 42
pub const cabinet_y = 112
pub const ballroom_y = cabinet_y + height_count * band_height + 22
pub const landing_y = ballroom_y + 60

// Within a height's band, threads change chutes between these two distances from its top.
const bend_start = 6
const bend_end = 52

pub fn chute_x(chute: Int) -> Int { 80 + chute * chute_spacing }
pub fn band_y(band: Int) -> Int { cabinet_y + band * band_height }

// A straight stretch is a curve too, since a browser can only animate between paths of one shape.
pub fn thread_path(route: [Chute]) -> Text {
  var path = "M {chute_x(route[0])} {waiting_y}"
  for band in 0..height_count {
    (from, to) = (chute_x(route[band]), chute_x(route[band + 1]))
    (start, end) = (band_y(band) + bend_start, band_y(band) + bend_end)
    middle = (start + end) / 2
    path += " V {start} C {from} {middle} {to} {middle} {to} {end}"
  }

  path + " V {landing_y}"
}
