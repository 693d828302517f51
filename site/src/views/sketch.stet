// A small picture of an assembly, with its pots in a row.
import ../art/shapes { Shape, bounds_of, lined_up }
import ../rules/layout { Layout }
import ../rules/shards { Shard }
import ./shard { Pottery }

pub view Sketch(layout: Layout, shapes: [Shape], marked: Shard? = none) {
  live spots = lined_up(layout, shapes, 18.0)
  live bounds = bounds_of(layout, shapes, @spots, layout.shards())

  <svg
    class="sketch"
    aria-hidden="true"
    viewBox="-6 {@bounds.low.y - 6.0} {@bounds.width() + 12.0} {@bounds.height() + 12.0}"
  >
    for shard, spot in @spots key shard {
      angle = if layout.places[shard].is_turned { 180 } else { 0 }
      <g class.marked={marked == shard} transform="translate({spot.x} {spot.y}) rotate({angle})">
        <Pottery shard={shard} shape={shapes[shard]}/>
      </g>
    }
  </svg>
}
