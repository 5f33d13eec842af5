// Cuts a room into parts that don't overlap. A slope or a curve can be thousands of boxes that all
// overlap, and each later search would find most of them. From here on, a room's "boxes" are what
// the plan lists, and its "parts" are what they're cut into.
import ./geometry { Cell, Cuboid, are_separate, hull, is_in }
import ./halving { halve }
import ./index { Index }

// The same cells as the boxes have. Boxes that don't overlap are kept as they are.
pub fn parts_of(take cuboids: List<Cuboid>) -> Index {
  claim are_separate(result.cuboids)
  claim every cell: Cell { is_in(cell, result.cuboids) == is_in(cell, old cuboids) }

  boxes = Index(cuboids)
  if boxes.first_overlap() is none { return boxes }
  Index(occupied(hull(boxes.cuboids), boxes.cuboids))
}

// A box is large if it fills at least one in this many of a region's cells.
const large_share = 32

// The cells of `region` that are in any of the boxes. It halves the region until one box fills it.
fn occupied(region: Cuboid, boxes: [Cuboid]) -> List<Cuboid> {
  claim every cell: Cell {
    is_in(cell, result) == (region.has(cell) and is_in(cell, boxes))
  }

  claim are_separate(result) and every part in result { region.contains(part) }

  near = boxes.filter_map(box => box.overlap(region))
  largest = near.max_by(box => box.volume()) else return []
  bounds = hull(near)
  if largest == bounds { return [bounds] }

  // Cutting around a large box keeps it whole, where the ends of those that it hides would shred
  // it. Cutting around small ones would take them off one at a time.
  (first, second) = if largest.volume() * large_share >= bounds.volume() {
    halve(bounds, [largest])
  } else {
    halve(bounds, near)
  }

  occupied(first, near) + occupied(second, near)
}
