// Sounds that the tests share.

// A square wave, whose level is its amplitude.
pub fn tone(size: Size, amplitude: i16) -> List<i16> {
  List.filled_by(size, i => if i % 2 == 0 { amplitude } else { -amplitude })
}
