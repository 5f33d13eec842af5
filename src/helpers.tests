// Helpers that the tests of several modules share.
import ./geometry { Cuboid, Span }
import ./output { Mode, output_for }
import ./plan { Mistake }

// The lines, with one space between words.
pub fn squeezed(text: Str) -> List<Text> { text.lines().map(line => line.words().list().join(" ")) }

// The line at fault, or 0 if there's none, and the message. Or else "accepted".
pub fn refusal(source: [u8], mode: Mode = :areas) -> Text {
  _ = output_for(source, mode) catch Mistake(e) { return "{e.line else 0}: {e.message}" }
  "accepted"
}

type Start = Int where 0 <= it <= 5
type Length = Int where 1 <= it <= 4

// A generated cuboid, which is small enough that two of them often touch or overlap.
pub data SmallCuboid { x: (Start, Length), y: (Start, Length), z: (Start, Length) }

pub fn SmallCuboid.cuboid(self) -> Cuboid {
  Cuboid { x: span_of(@x), y: span_of(@y), z: span_of(@z) }
}

fn span_of(extent: (Start, Length)) -> Span { Span { low: extent.0, high: extent.0 + extent.1 } }
