// How numbers are written for the builder.
import ./geometry { Point }
import ./units { Micros }

// Adding 0 keeps a number that rounds to zero from printing as -0.
pub fn number(value: F64, places: Int) -> Text { "{value.round_to(places) + 0.0}" }

pub fn point(at: Point) -> Text { "{number(at.x, 0)},{number(at.y, 0)}" }
pub fn gap(millimeters: F64) -> Text { "{millimeters.to_fixed(2)} mm" }
pub fn seconds(time: Micros) -> Text { "{units.seconds(time).to_fixed(3)} s" }

// This rounds up to a tenth, so that a timing gap never looks smaller than it is.
pub fn milliseconds(time: Micros) -> Text {
  require time >= 0

  tenths = time.ceil_div(100)
  "{tenths / 10}.{tenths % 10} ms"
}

expect number(-0.04, 1) == "0" and number(12.26, 1) == "12.3"
expect seconds(1_020_400) == "1.020 s"
expect milliseconds(0) == "0.0 ms" and milliseconds(10_001) == "10.1 ms"

test "a printed gap is never less than the real one, nor a tenth more" (time: u32) {
  tenths =
    milliseconds(time).trim_suffix(" ms").replace(".", "").to_int() else panic("it's a number")
  expect time <= tenths * 100 < Int(time) + 100
}
