// The shown verse's ring. The written scale is inside it, with a line from each of its notes to the
// peg that takes its role.
import ../music/ring { Place, octave }
import ../music/roles { Roles }
import ../music/scales { scale_of }
import ../state/pegs
import ../state/player
import ../state/studio
import ./dial { Point, point_at, shape_of, spiral }

// The drawing is 200 units across.
const peg_radius = 85.0
const ghost_radius = 52.0
const link_end_radius = 71.0

live ring = studio.key.ring

pub view PegRing() {
  <div
    class="peg-ring"
    class.held={pegs.is_held}
    role="group"
    aria-label="Pegs"
    on.pointermove={follow(event)}
    on.pointerup={pegs.drop(event.id)}
    on.pointercancel={pegs.cancel()}
  >
    <svg viewBox="-100 -100 200 200" aria-hidden="true">
      <circle class="track" r={peg_radius}/>
      <polygon class="shape" points={shape_of(@ring, peg_radius)}/>
      <Links/>
      for place in 0..octave {
        <circle class="hole" cy={-peg_radius} r="11" style.rotate="{place * 30}deg"/>
      }
      // The pegs slide to their new places when there are as many as before.
      for rank, place in @ring.places() key (@ring.size(), rank) {
        <circle
          class="peg"
          class.home={place == 0}
          cy={-peg_radius}
          r="13.5"
          style.rotate="{place * 30}deg"
        />
      }
    </svg>
    <Caption/>
    for place in 0..octave { <Socket place={place}/> }
  </div>
}

fn follow(event: PointerEvent) {
  point = Point { x: event.x - event.width / 2.0, y: event.y - event.height / 2.0 }
  pegs.drag_to(point.place(), event.id)
}

view Links() {
  live roles = Roles(studio.original.ring, studio.tune.third(), @ring)

  <circle class="inner-track" r={ghost_radius}/>
  for place in studio.original.ring.places() {
    target = @roles.target(place)
    for to in if target.is_shared() {
      [target.below, target.above][..]
    } else {
      [target.nearest][..]
    } {
      <polyline
        class="link"
        class.shared={target.is_shared()}
        data-link="{place}-{to}"
        points={spiral(place, ghost_radius, to, link_end_radius)}
      />
    }
    point = point_at(place, ghost_radius)
    <g class="ghost-peg" class.shared={target.is_shared()} transform="translate({point.text()})">
      <circle r="6.5"/>
      <text>{studio.original.name(studio.original.home + place)}</text>
    </g>
  }
}

view Caption() {
  live is_original = @ring == studio.original.ring

  <div class="caption" role="status">
    <strong>{studio.title_for(@ring)}</strong>
    if scale_of(@ring) is some(scale) {
      <em>
        {if @is_original { scale.title } else { scale.mood }}
      </em>
    }
    <small>{@ring.size().with_noun("note", "notes")}</small>
  </div>
}

// The button over one of the ring's places. It has a handler for moves only to keep the pointer,
// whose moves then reach the ring from anywhere.
view Socket(place: Place) {
  live name = studio.key.name(studio.key.home + place)
  live point = point_at(place, peg_radius / 2.0)

  <button
    id="socket-{place}"
    class="plain socket"
    class.sounding={player.sounding.map(note => studio.key.place(note.pitch)) == place}
    aria-label={if place == 0 { "{@name}, the home note" } else { "Peg on {@name}" }}
    aria-pressed={@ring.has(place)}
    aria-disabled={place == 0}
    data-tip={if place == 0 { some("Home stays home") } else { none }}
    style.left="{50.0 + @point.x}%"
    style.top="{50.0 + @point.y}%"
    on.pointerdown={if event.button == 0 { pegs.pick_up(place, event.id) }}
    on.pointermove={}
    on.click={pegs.press(place, event.click_count == 0)}
    on.keydown={press_key(place, event)}
  >
    <b>{@name}</b>
    <small>
      {if place == 0 { "home" } else { studio.key.role_name(place) }}
    </small>
  </button>
}

fn press_key(place: Place, event: KeyEvent) {
  direction = match event.key {
    "ArrowUp" | "ArrowRight" => 1
    "ArrowDown" | "ArrowLeft" => -1
    else => return
  }

  event.prevent_default()
  if pegs.shift(place, direction) is some(to) { Window.focus("socket-{to}") }
}
