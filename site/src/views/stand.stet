// The original pots, cleaned and mended with gold, turning on their stands.
import icons { Icon }
import ../art/motifs { full_turn }
import ../art/pot { Pot, pitch_sin }
import ../rules/layout { Layout }

table Clay | color: Literal | label: Str {
  red      | "#c4622f"      | "Red earthenware"
  buff     | "#dfb877"      | "Buff marl"
  gray     | "#93a09a"      | "Gray stoneware"
}

const seconds_a_turn = 16.0

// `captions` has a line for each of the layout's pieces.
pub view Stand(layout: Layout, captions: [Text]) {
  var turn = 0.0
  var is_turning = not Window.matches_media("(prefers-reduced-motion: reduce)")
  var holder: Int? = none

  live pots = layout.pieces().map(piece => Pot(layout, piece))
  live tallest = @pots.map(pot => pot.height).max() else 0.0

  task spin {
    run while @is_turning and @holder is none

    var last_frame = await Window.next_frame()
    loop {
      now = await Window.next_frame()

      // A hidden tab gets no frames, so the gap is limited.
      @turn = (
        @turn + full_turn * min(now - last_frame, 100.0) / 1000.0 / seconds_a_turn
      ).floor_mod(full_turn)
      last_frame = now
    }
  }

  <div class="gallery">
    <div
      class="shelf"
      on.pointerdown={@holder = event.id}
      on.pointermove={
        if @holder == event.id { @turn = (@turn + event.dx / 120.0).floor_mod(full_turn) }
      }
      on.pointerup={@holder = none}
      on.pointercancel={@holder = none}
    >
      for at, pot in @pots key at {
        clay = Clay.all[at % Clay.all.size]
        width = 2.0 * pot.widest() + 70.0
        <figure style.flex-grow={width} style.max-width="{width * 1.15}px">
          <svg
            role="img"
            aria-label="A mended pot on a turntable"
            viewBox="{-width / 2.0} {-@tallest - 34.0} {width} {@tallest + 90.0}"
          >
            <Turntable radius={pot.widest() * 0.6 + 42.0} turn={@turn}/>
            <Vessel id={at} pot={pot} clay={clay} turn={@turn}/>
          </svg>
          <figcaption><b>{clay.label}</b><span class="members">{captions[at]}</span></figcaption>
        </figure>
      }
    </div>
    <button class="ghost small" on.click={@is_turning = not @is_turning}>
      if @is_turning {
        <Icon name={icons.pause}/>"Stop turning"
      } else {
        <Icon name={icons.play}/>"Turn"
      }
    </button>
  </div>
}

view Turntable(radius: F64, turn: F64) {
  live depth = radius * pitch_sin

  <path class="plinth" d="M{-radius} 0v22a{radius} {@depth} 0 0 0 {2.0 * radius} 0v-22Z"/>
  <ellipse class="platter" rx={radius} ry={@depth}/>
  for notch in 0..24 {
    angle = turn + full_turn * F64(notch) / 24.0
    <circle
      class="stud"
      r="1.8"
      cx={radius * angle.sin()}
      cy={11.0 + @depth * angle.cos()}
      opacity={max(angle.cos(), 0.0)}
    />
  }
  <ellipse class="cast" cx="8" cy="1" rx={radius * 0.74} ry={@depth * 0.72}/>
}

view Vessel(id: Int, pot: Pot, clay: Clay, turn: F64) {
  live silhouette = pot.silhouette()
  live mouth = pot.radius_at(-pot.height)

  <clipPath id="pot-{id}"><path d={@silhouette}/></clipPath>
  <path d={@silhouette} fill={clay.color}/>
  <g clip-path="url(#pot-{id})">
    <path class="paint" d={pot.paint_path(turn)}/>
    <Shading pot={pot}/>
    <path class="mend" d={pot.crack_path(turn)}/>
  </g>
  <g transform="translate(0 {pot.rim_center().y})">
    <ellipse rx={@mouth} ry={@mouth * pitch_sin} fill={clay.color}/>
    <linearGradient id="hollow-{id}">
      <stop offset="0" stop-color="#160a04" stop-opacity="0.92"/>
      <stop offset="1" stop-color="#160a04" stop-opacity="0.45"/>
    </linearGradient>
    <ellipse rx={@mouth - 6.0} ry={@mouth * pitch_sin - 2.5} fill="url(#hollow-{id})"/>
  </g>
}

// The light comes from the front left.
view Shading(pot: Pot) {
  for step in 0..26 {
    <path class="shade" d={pot.beyond(-0.2 + 0.062 * F64(step), 300.0)}/>
  }
  for step in 0..12 {
    <path class="shade" d={pot.beyond(-0.75 - 0.062 * F64(step), -300.0)}/>
  }
}
