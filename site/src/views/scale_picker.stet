// Ready-made rings for the shown verse.
import icons { Icon }
import ../music/ring { Ring }
import ../music/scales { Scale }
import ../state/edits
import ../state/pegs
import ../state/studio
import ./dial { point_at, shape_of }
import ./tint { hue_of }

pub view ScalePicker() {
  <div class="scales" role="group" aria-label="Scales">
    <Choice title="As written" ring={studio.original.ring}/>
    for scale in Scale.all { <Choice title={scale.title} ring={scale.ring}/> }
    <button class="plain choice" on.click={pegs.scatter()}>
      <Icon name={icons.dices} class="dice"/>"Surprise me"
    </button>
  </div>
}

view Choice(title: Str, ring: Ring) {
  <button
    class="plain choice tinted"
    style.--hue={hue_of(ring)}
    aria-pressed={studio.key.ring == ring}
    on.click={edits.set_ring(ring)}
  >
    <SmallRing ring={ring}/>
    {title}
  </button>
}

pub view SmallRing(ring: Ring) {
  <svg class="small-ring" viewBox="-12 -12 24 24" aria-hidden="true">
    <circle class="rim" r="10"/>
    <polygon points={shape_of(ring, 10.0)}/>
    for place in ring.places() {
      point = point_at(place, 10.0)
      <circle cx={point.x} cy={point.y} r="1.7"/>
    }
  </svg>
}
