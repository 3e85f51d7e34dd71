// The templates to choose from. Each card shows a stretch of its animal's rhythm.
import ../game
import ../rules/animals { Animal }
import ../rules/geometry { Point }
import ../rules/trail { Foot, Trail }
import ./soles { sole, sole_placement }
import ./stage

pub view Tray() {
  <div class="tray" role="group" aria-label="Templates">
    for animal in Animal.all {
      <button
        class="plain pattern {animal.name}"
        aria-label="Lay {animal.title} template"
        on.click={game.lay(animal, stage.middle_of_view())}
      >
        <Rhythm animal={animal}/>
        <strong>{animal.title}</strong>
        <small>{animal.gait}</small>
      </button>
    }
  </div>
}

view Rhythm(animal: Animal) {
  live trail = Trail(animal, Point { x: 150.0, y: 66.0 }, 90.0, animal.usual_stride(), 0.0)

  <svg viewBox="0 0 300 132" aria-hidden="true">
    for i, foot in @trail.feet().filter(foot => 10.0 < foot.at.x < 290.0) key i {
      Foot { footfall, at, heading, .. } = foot
      <path
        d={sole(animal, footfall.limb)}
        transform={sole_placement(animal, footfall.limb, footfall.side, at, heading)}
      />
    }
  </svg>
}
