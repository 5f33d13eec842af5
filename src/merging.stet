// Joins the rectangles that the survey cut apart where nothing changes.
import ./geometry { Rect, Span }

// Fills the same spots as `rects`, which mustn't overlap, with strips that are as wide as they can
// be, and then as tall. The result depends only on those spots, and not on how they were cut.
pub fn merged(rects: [Rect]) -> List<Rect> {
  var levels = rects.flat_map(rect => [rect.v.low, rect.v.high]).sorted()
  levels.dedup()

  var slices = List<Rect>()
  for rect in rects {
    first = levels.partition_point(level => level < rect.v.low)
    last = levels.partition_point(level => level < rect.v.high)
    for at in first..last {
      slices.push(Rect { ..rect, v: Span { low: levels[at], high: levels[at + 1] } })
    }
  }

  transposed(joined_along_u(transposed(joined_along_u(slices))))
}

fn joined_along_u(rects: [Rect]) -> List<Rect> {
  var joined = List<Rect>()
  for rect in rects.sorted_by(rect => (rect.v.low, rect.v.high, rect.u.low)) {
    if edit joined.last() is some(last) and last.v == rect.v and last.u.high == rect.u.low {
      last.u = last.u.hull(rect.u)
    } else {
      joined.push(rect)
    }
  }

  joined
}

fn transposed(rects: [Rect]) -> List<Rect> { rects.map(rect => Rect { u: rect.v, v: rect.u }) }
