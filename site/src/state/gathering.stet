// The strokes of the open page that have been gathered with Pose.
import ../rules/drawing { StrokeId }

pub var ids = Set<StrokeId>()

pub fn gather(chosen: Set<StrokeId>) { @ids = chosen }
pub fn let_go() { @ids.clear() }
