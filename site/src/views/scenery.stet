// The river, the rock and its prints. These have an <svg> of their own, so that the browser doesn't
// work out the rock's texture again whenever a template moves.
import ../rules/geometry { Outline, scene_height, scene_width }
import ../rules/slab { Print, Slab }
import ./paths { loop_through, placement }
import ./soles { sole, sole_placement }

pub view Scenery(slab: Slab, seed: Int) {
  live shore = loop_through(slab.rock.shore.corners)

  <svg class="scenery" viewBox="0 0 {scene_width} {scene_height}" aria-hidden="true">
    <defs>
      <Stone seed={seed}/>
      <Carving/>
      <clipPath id="shore"><path d={@shore}/></clipPath>
      <filter id="soft" x="-0.5" y="-0.5" width="2" height="2">
        <feGaussianBlur stdDeviation="9"/>
      </filter>
      <filter id="rubbed"><feGaussianBlur stdDeviation="1.3"/></filter>
    </defs>
    <path class="shallows" d={@shore} filter="url(#soft)"/>
    <path class="lapping" d={@shore}/>
    <path class="thickness" d={@shore} transform="translate(3 8)"/>
    <g filter="url(#stone)">
      <path class="rock" d={@shore}/>
      for i, pool in slab.rock.pools key i {
        <path class="damp" d={loop_through(pool.corners)} filter="url(#soft)"/>
      }
    </g>
    <path class="rim" d={@shore}/>
    <g filter="url(#carving)" clip-path="url(#shore)">
      for i, print in slab.prints key i { <Footprint print={print}/> }
    </g>
    for i, gap in slab.rock.breaks key i { <BrokenPlace outline={gap}/> }
    for i, pool in slab.rock.pools key i { <Pool outline={pool}/> }
    <g class="north" transform="translate(40 56)">
      <path d="M0-8L9 24L0 17L-9 24Z"/>
      <text y="-15">"N"</text>
    </g>
  </svg>
}

view Footprint(print: Print) {
  live transform = sole_placement(print.animal, print.limb, print.side, print.at, print.heading)

  match print.wear {
    :clear => <path class="print clear" d={sole(print.animal, print.limb)} transform={@transform}/>
    :worn => <path
      class="print worn"
      d={sole(print.animal, print.limb)}
      transform={@transform}
      filter="url(#rubbed)"
    />
    :hollow => <ellipse
      class="print hollow"
      rx="10.5"
      ry="11.5"
      transform={placement(print.at, print.at.x * print.at.y)}
      filter="url(#rubbed)"
    />
  }
}

view Pool(outline: Outline) {
  live edge = loop_through(outline.corners)

  <g filter="url(#carving)"><path class="pool" d={@edge}/></g>
  <path class="glints" d={@edge} fill="url(#ripples)"/>
}

view BrokenPlace(outline: Outline) {
  live edge = loop_through(outline.corners)

  <g filter="url(#carving)"><path class="broken" d={@edge} filter="url(#rubble)"/></g>
}

// Noise is lit from the northwest, as if it were the height of the rock.
view Stone(seed: Int) {
  <filter id="stone" x="0" y="0" width="1" height="1" color-interpolation-filters="sRGB">
    <feTurbulence
      type="fractalNoise"
      baseFrequency="0.006 0.016"
      numOctaves="6"
      seed={seed}
      result="noise"
    />
    <feDiffuseLighting in="noise" surfaceScale="5" diffuseConstant="1.2" result="light">
      <feDistantLight azimuth="235" elevation="48"/>
    </feDiffuseLighting>
    <feComposite in="light" in2="SourceGraphic" operator="arithmetic" k1="1"/>
  </filter>
  <filter id="rubble" x="0" y="0" width="1" height="1" color-interpolation-filters="sRGB">
    <feTurbulence
      type="fractalNoise"
      baseFrequency="0.09"
      numOctaves="3"
      seed={seed}
      result="noise"
    />
    <feDiffuseLighting in="noise" surfaceScale="4" diffuseConstant="1.2" result="light">
      <feDistantLight azimuth="235" elevation="45"/>
    </feDiffuseLighting>
    <feComposite in="light" in2="SourceGraphic" operator="arithmetic" k1="1"/>
  </filter>
  <pattern id="ripples" width="64" height="34" patternUnits="userSpaceOnUse">
    <path class="ripple" d="M4 8q6-4 12 0t12 0M38 25q5-3 10 0t10 0"/>
  </pattern>
}

// Sinks a shape into the rock, with a shadow under its near wall and a light on its far lip.
view Carving() {
  <filter id="carving" color-interpolation-filters="sRGB">
    <feOffset in="SourceAlpha" dx="2" dy="2.6"/>
    <feGaussianBlur stdDeviation="1.3" result="floor"/>
    <feComposite in="SourceAlpha" in2="floor" operator="out" result="wall"/>
    <feFlood flood-color="#1d1005" flood-opacity="0.85"/>
    <feComposite in2="wall" operator="in" result="shadow"/>
    <feComposite in="floor" in2="SourceAlpha" operator="out" result="lip"/>
    <feFlood flood-color="#fff3d6" flood-opacity="0.7"/>
    <feComposite in2="lip" operator="in" result="light"/>
    <feMerge>
      <feMergeNode in="light"/>
      <feMergeNode in="SourceGraphic"/>
      <feMergeNode in="shadow"/>
    </feMerge>
  </filter>
}
