// A small picture of an assembly, with its pots in a row.
import ../art/geometry { Point, point }
import ../art/shapes { Shape, bounds_of, lined_up }
import ../rules/layout { Layout }
import ../rules/shards { Shard }
import ./shard { Pottery }

const gap = 18.0

// A size that holds any of the assemblies, so that they can all be drawn at one scale.
pub fn frame_for(assemblies: [Layout], shapes: [Shape]) -> Point {
  var frame = Point {}
  for layout in assemblies {
    bounds = bounds_of(layout, shapes, lined_up(layout, shapes, gap), layout.shards())
    frame = point(max(frame.x, bounds.width() + gap), max(frame.y, bounds.height() + gap))
  }

  frame
}

pub view Sketch(layout: Layout, shapes: [Shape], frame: Point, marked: Shard? = none) {
  live spots = lined_up(layout, shapes, gap)
  live middle = bounds_of(layout, shapes, @spots, layout.shards()).center().x

  <svg
    class="sketch"
    aria-hidden="true"
    viewBox="{@middle - frame.x / 2.0} {4.0 - frame.y} {frame.x} {frame.y}"
  >
    for shard, spot in @spots key shard {
      angle = if layout.places[shard].is_turned { 180 } else { 0 }
      <g class.marked={marked == shard} transform="translate({spot.x} {spot.y}) rotate({angle})">
        <Pottery shard={shard} shape={shapes[shard]}/>
        if marked == shard { <circle cy="-16" r="13"/> }
      </g>
    }
  </svg>
}
