// The marks by which two printed pages are lined up.
import ./paging { Layout, PaperSize, Tile, overlap_mm }

pub const target_radius_mm = 3

// It's near the end of its overlap, but clear of the corner where four pages meet.
const inset_mm = 25

// Its middle, in millimeters from the border's top left, which is the same on every page.
pub data Target { x: Int, y: Int }

pub fn targets_on(layout: Layout, tile: Tile) -> List<Target> {
  layout.tiles.flat_map(other => targets_between(tile, other, layout.paper))
}

fn targets_between(one: Tile, other: Tile, paper: PaperSize) -> List<Target> {
  // The overlap is along the top or the left of the later page.
  later = Tile { row: max(one.row, other.row), column: max(one.column, other.column) }
  (left, top) = (later.left(paper), later.top(paper))
  if one.row == other.row and (one.column - other.column).abs() == 1 {
    x = left + overlap_mm / 2
    return [Target { x, y: top + inset_mm }, Target { x, y: top + paper.down - inset_mm }]
  }

  if one.column == other.column and (one.row - other.row).abs() == 1 {
    y = top + overlap_mm / 2
    return [Target { x: left + inset_mm, y }, Target { x: left + paper.across - inset_mm, y }]
  }

  []
}

// Two printed pages that are side by side, or one above the other, share two targets. Those are far
// enough apart to keep the pages square.
pub proof fn neighbors_share_targets(layout: Layout, one: Tile, other: Tile) {
  require layout.tiles.has(one), layout.tiles.has(other)
  require (one.row - other.row).abs() + (one.column - other.column).abs() == 1

  spec shared = targets_between(one, other, layout.paper)
  claim shared.size == 2
    and (shared[0].x - shared[1].x).abs() + (shared[0].y - shared[1].y).abs() >= 100
  claim every target in shared {
    targets_on(layout, one).has(target) and targets_on(layout, other).has(target)
  }

  prove shared == targets_between(other, one, layout.paper)
}

// No target is cut off by the edge of its page's area.
pub proof fn targets_are_whole(layout: Layout, tile: Tile) {
  claim every target in targets_on(layout, tile) {
    target_radius_mm < target.x - tile.left(layout.paper) < layout.paper.across - target_radius_mm
      and target_radius_mm
        < target.y - tile.top(layout.paper)
        < layout.paper.down - target_radius_mm
  }
}
