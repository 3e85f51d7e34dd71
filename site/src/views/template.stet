// A template on the slab: a strip of clear film, with the animal's feet drawn on it.
import ../dragging { Grip }
import ../rules/geometry { Point }
import ../rules/handling { Ring, ring_foot, ring_handle }
import ../rules/survey { Fit }
import ../rules/trail { Foot, Trail }
import ./paths { line_through, loop_through, placement }
import ./soles { sole, sole_placement }

// Once a template fits and is let go, its film is hidden so that the rest of the slab can be read.
pub view Template(fit: Fit, is_chosen: Bool, on.grab: Grip) {
  live trail = fit.trail
  live half_width = @trail.animal.half_width() + 8.0

  <g class="template {@trail.animal.name}" class.chosen={is_chosen} class.fits={fit.fits()}>
    <g class="sheet" on.pointerdown={on.grab(:sheet)}>
      <path
        class="film"
        d={loop_through(@trail.line(-@half_width) + @trail.line(@half_width).reversed())}
      />
      <path class="course" d={line_through(@trail.line(0.0))}/>
      for i, step in fit.steps key i {
        Foot { footfall, at, heading, .. } = step.foot
        <path
          class="foot {step.landing.name}"
          d={sole(@trail.animal, footfall.limb)}
          transform={sole_placement(@trail.animal, footfall.limb, footfall.side, at, heading)}
        />
      }
    </g>
    if is_chosen { <Handles trail={@trail} on.grab={on.grab(value)}/> }
  </g>
}

view Handles(trail: Trail, on.grab: Grip) {
  <g
    class="handle bow"
    transform={placement(trail.middle, trail.heading)}
    on.pointerdown={on.grab(:bow)}
  >
    <circle class="target" r="6"/>
    <path class="knob" d="M-22 0L0-15L22 0L0 15Z"/>
    <path class="arrows" d="M-12 0H12M-7-4L-12 0L-7 4M7-4L12 0L7 4"/>
  </g>
  for ring in Ring.all {
    <RingHandle trail={trail} ring={ring} on.grab={on.grab(:ring(ring))}/>
  }
}

// A ring on the wrong foot's print puts every other foot out of step, so each says which it is.
view RingHandle(trail: Trail, ring: Ring, on.grab) {
  live foot = ring_foot(trail, ring)

  <g
    class="handle ring {ring.name}"
    transform={placement(ring_handle(trail, ring), @foot.heading)}
    on.pointerdown={on.grab()}
  >
    <circle class="target" r="20"/>
    <circle class="halo" r="28"/>
    <circle class="band" r="28"/>
    if ring == :front { <path class="knob" d="M-9-34L0-47L9-34Z"/> }
    <g transform={placement(Point { x: 39.0 * @foot.footfall.side.sign() }, -@foot.heading)}>
      <circle class="knob" r="12"/>
      <text>
        if @foot.footfall.side == :left { "L" } else { "R" }
      </text>
    </g>
  </g>
}
