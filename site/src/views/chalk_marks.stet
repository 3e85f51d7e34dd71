// Chalk is scribbled on the rock around a print. It shows through the templates' film, and has an
// <svg> of its own so that its grain isn't worked out again whenever one of them moves.
import ../rules/animals { foot_size }
import ../rules/geometry { scene_height, scene_width }
import ../rules/slab { Print, Slab }
import ./paths { placement }
import ./soles { sole, sole_placement }

const hollow_size = 11.5

// This fills a box from -10 to 10.
const scribble = "M-10-3L-4-10L-10 3L2-10.5L-10.5 9.5L9-10L-4 10.5L10.5-4L3 10L10 3"

pub view ChalkMarks(slab: Slab, chalk: [Int]) {
  <svg class="chalk-marks" viewBox="0 0 {scene_width} {scene_height}" aria-hidden="true">
    <filter id="grain" x="-0.2" y="-0.2" width="1.4" height="1.4">
      <feTurbulence type="fractalNoise" baseFrequency="0.55" numOctaves="2"/>
      <feColorMatrix values="0 0 0 0 0  0 0 0 0 0  0 0 0 0 0  0 0 0 5 -1.5"/>
      <feComposite in="SourceGraphic" operator="in"/>
    </filter>
    // The chalk doesn't get into any print, so a neighbor's toes show too.
    <mask id="rock-face" maskUnits="userSpaceOnUse">
      <rect width={scene_width} height={scene_height} fill="#fff"/>
      for i, print in slab.prints key i { <Dip print={print}/> }
    </mask>
    <g mask="url(#rock-face)">
      for print in chalk { <Scribble print={slab.prints[print]}/> }
    </g>
  </svg>
}

view Dip(print: Print) {
  if print.wear == :hollow {
    <circle class="dip" cx={print.at.x} cy={print.at.y} r={hollow_size}/>
  } else {
    <path
      class="dip"
      d={sole(print.animal, print.limb)}
      transform={sole_placement(print.animal, print.limb, print.side, print.at, print.heading)}
    />
  }
}

view Scribble(print: Print) {
  // A hollow's chalk mustn't give away the size of the foot that made it.
  live size = 7.0
    + if print.wear == :hollow { hollow_size } else { foot_size(print.animal, print.limb) }

  <g class="chalked" transform={placement(print.at, 0.0)} filter="url(#grain)">
    <path d={scribble} transform="scale({@size / 10.0})" stroke-width={50.0 / @size}/>
  </g>
}
