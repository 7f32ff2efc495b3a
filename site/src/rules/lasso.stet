// Which strokes a loop gathers. A loop closes itself, from its last point straight to its first.
import ./drawing { Drawing, StrokeId }
import ./stroke { Point, Points }

pub fn enclosed(drawing: Drawing, lasso: Points) -> Set<StrokeId> {
  claim every id: StrokeId {
    result.has(id)
      == (drawing.strokes.get(id) is some(stroke)
        and every point in stroke.points { is_inside(point, lasso) })
  }

  var ids = Set<StrokeId>()
  for id, stroke in drawing.strokes {
    if stroke.points.all(point => is_inside(point, lasso)) { ids.add(id) }
  }

  ids
}

// This counts the turns that the loop makes about the point, so going round twice does no harm.
pub fn is_inside(point: Point, lasso: Points) -> Bool {
  var turns = 0, from = lasso[lasso.size - 1]
  for to in lasso {
    side = (to.x - from.x) * (point.y - from.y) - (to.y - from.y) * (point.x - from.x)
    if from.y <= point.y < to.y and side > 0 { turns += 1 }
    if to.y <= point.y < from.y and side < 0 { turns -= 1 }
    from = to
  }

  turns != 0
}
