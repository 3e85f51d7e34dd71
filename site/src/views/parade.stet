// The animals walk their trails again, in outline.
import ../ghosts/walker { Walker, walker_after }
import ../rules/geometry { scene_height, scene_width }
import ../rules/solution { Solution }
import ../rules/survey { Fit }
import ../rules/trail { Foot }
import ./paths { arch, line_through, smooth_loop }
import ./soles { sole, sole_placement }

pub var is_paused = false

pub fn toggle_pause() { @is_paused = not @is_paused }

pub view Parade(solution: Solution) {
  var seconds = 0.0

  // Someone who has asked for less motion sees the animals standing, partway across.
  task begin {
    @is_paused = Window.matches_media("(prefers-reduced-motion: reduce)")
    if @is_paused { @seconds = 4.0 }
  }

  task walk {
    run while not @is_paused

    var last_frame = await Window.next_frame()
    loop {
      now = await Window.next_frame()

      // A hidden tab gets no frames, so the gap is limited.
      @seconds += min(now - last_frame, 100.0) / 1000.0
      last_frame = now
    }
  }

  <svg
    id="parade"
    viewBox="0 0 {scene_width} {scene_height}"
    role="img"
    aria-label="The animals cross the slab again"
  >
    for i, fit in solution.crossings key i {
      walker = walker_after(fit, @seconds)
      <g class={fit.trail.animal.name}>
        <Prints fit={fit} lit={fit.steps.map(step => walker.has_trodden(step.foot))}/>
        <Ghost walker={walker}/>
      </g>
    }
  </svg>
}

// `lit` says which of the trail's steps the animal has taken.
view Prints(fit: Fit, lit: [Bool]) {
  live animal = fit.trail.animal

  for i, step in fit.steps key i {
    if step.landing != :on_print { continue }
    Foot { footfall, at, heading, .. } = step.foot
    <path
      class="glow"
      class.lit={lit[i]}
      d={sole(@animal, footfall.limb)}
      transform={sole_placement(@animal, footfall.limb, footfall.side, at, heading)}
    />
  }
}

view Ghost(walker: Walker) {
  live animal = walker.trail.animal
  live outline = smooth_loop(walker.outline())

  <g class="ghost-animal">
    for i, leg in walker.legs() key i {
      <path class="leg" d={smooth_loop(leg.outline)}/>
      <path
        class="paw"
        class.planted={leg.is_planted}
        d={sole(@animal, leg.footfall.limb)}
        transform={sole_placement(
          @animal, leg.footfall.limb, leg.footfall.side, leg.foot, leg.heading,
        )}
      />
    }
    <path class="aura" d={@outline}/>
    <path class="hide" d={@outline}/>
    <path class="backbone" d={line_through(walker.backbone())}/>
    <path class="ribs" d={walker.ribs().map(rib => arch(rib)).join(" ")}/>
    for i, side in [-1.0, 1.0] key i {
      eye = walker.points([walker.build.eye], side)[0]
      <path
        class="detail"
        d={walker.build.details.map(line => line_through(walker.points(line, side))).join(" ")}
      />
      <circle class="eye" cx={eye.x} cy={eye.y} r="2.6"/>
    }
  </g>
}
