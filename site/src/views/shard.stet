// The drawing of one shard, which the tray and the small sketches share.
import ../art/shapes { Shape }
import ../rules/shards { Shard, is_left_half }

// Gradients and outlines that other drawings on the page refer to by id.
pub view ShardDefinitions(shapes: [Shape]) {
  <svg class="definitions" aria-hidden="true">
    <defs>
      <linearGradient id="curve-left">
        <stop offset="0" stop-color="#2b1206" stop-opacity="0.5"/>
        <stop offset="0.4" stop-color="#2b1206" stop-opacity="0.08"/>
        <stop offset="1" stop-color="#fff1dc" stop-opacity="0.16"/>
      </linearGradient>
      <linearGradient id="curve-right" href="#curve-left" x1="1" x2="0"/>
      for shard, shape in shapes key shard {
        <clipPath id="outline-{shard}"><path d={shape.outline}/></clipPath>
      }
    </defs>
  </svg>
}

// The shard's center is at the origin, and its dotted end is up.
pub view Pottery(shard: Shard, shape: Shape) {
  <g
    class="pottery weathered-{shard * 3 % 5}"
    transform="translate({-shape.center.x} {-shape.center.y})"
  >
    <path class="clay" d={shape.outline}/>
    <g clip-path="url(#outline-{shard})">
      <path class="paint" d={shape.paint}/>
      <path class="grit" d={shape.grit}/>
      <path
        d={shape.outline}
        fill={if is_left_half(shard) { "url(#curve-left)" } else { "url(#curve-right)" }}
      />
      <path class="wear" d={shape.outline}/>
      <path class="base" d={shape.base}/>
      <path class="lip" d={shape.lip}/>
    </g>
    <path class="contour" d={shape.outline}/>
  </g>
}
