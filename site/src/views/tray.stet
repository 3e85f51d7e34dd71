// The templates to choose from. Each card shows a stretch of its animal's rhythm.
import ../asking
import ../chalking
import ../dragging
import ../moves
import ../rules/animals { Animal }
import ../rules/geometry { Point }
import ../rules/handling { new_template }
import ../rules/trail { Foot }
import ../rules/unfound { share_of }
import ../viewpoint { point_under }
import ../words
import ./frame
import ./soles { sole, sole_placement }

type Carry = idle | pressed | on_slab | dropped

pub view Tray() {
  <div class="tray" role="group" aria-label="Templates">
    for animal in Animal.all { <Card animal={animal}/> }
  </div>
}

// A card is clicked, or dragged onto the slab with a mouse. A finger on it scrolls the page.
view Card(animal: Animal) {
  var carry = Carry.idle
  live to_find = asking.to_find.map(animals => share_of(animal, animals))

  fn move(event: PointerEvent) {
    if @carry is :idle | :dropped { return }
    place = point_under(event) else return

    // A slab that is zoomed runs on under the tray, so the pointer also has to be above the card.
    if @carry == :pressed and place.is_in_scene() and event.y < 0.0 {
      @carry = :on_slab
      dragging.grab_from_tray(animal, event.id, place)
    }

    dragging.move(event.id, place)
  }

  // The browser sends a click at the end of a drag too. One from the keyboard has a count of 0.
  fn click(event: PointerEvent) {
    if @carry != :dropped or event.click_count == 0 {
      if chalking.can_lay {
        chalking.lay(animal)
      } else {
        moves.lay(animal, frame.middle_of_view())
      }
    }

    @carry = :idle
  }

  <button
    class="plain pattern {animal.name}"
    // A gray card still works, since any answer that explains the slab is accepted.
    class.gray={@to_find == 0}
    aria-label="Lay {animal.title} template"
    aria-description={@to_find.map(count => words.left_on_card(count))}
    on.pointerdown={@carry = if event.touch or event.button != 0 { :idle } else { :pressed }}
    on.pointermove={move(event)}
    on.pointerup={
      @carry = if @carry == :on_slab { :dropped } else { :idle }
      dragging.release(event.id)
    }
    on.pointercancel={
      if @carry == :on_slab { dragging.cancel() }
      @carry = :idle
    }
    on.click={click(event)}
  >
    <Rhythm animal={animal}/>
    <strong>{animal.title}</strong>
    <small>{animal.gait}</small>
    if @to_find is some(count) and count > 0 { <span class="to-find">"{count}"</span> }
  </button>
}

view Rhythm(animal: Animal) {
  live trail = new_template(animal, Point { x: 150.0, y: 66.0 })

  <svg viewBox="0 0 300 132" aria-hidden="true">
    for i, foot in @trail.feet().filter(foot => 10.0 < foot.at.x < 290.0) key i {
      Foot { footfall, at, heading, .. } = foot
      <path
        d={sole(animal, footfall.limb)}
        transform={sole_placement(animal, footfall.limb, footfall.side, at, heading)}
      />
    }
  </svg>
}
