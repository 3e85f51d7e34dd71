// Sliders for the chosen template. The stride's slider runs between the animal's limits.
import icons { Icon }
import ../double_presses { Range }
import ../hand
import ../moves
import ../rules/handling { Change, changed }
import ../rules/trail { Trail, sharpest_bend }
import ../words

pub view Controls(trail: Trail) {
  <div class="controls {trail.animal.name}" role="group" aria-label="{trail.animal.title} template">
    <Slider
      label="Heading"
      reading="{trail.heading.to_fixed(0)}° {words.compass(trail.heading)}"
      low={0.0}
      high={359.5}
      step={0.5}
      now={trail.heading}
      on.slide={hand.move_to(changed(trail, Change { turn: value }))}
    />
    <Slider
      label="Stride"
      reading={words.meters(trail.stride)}
      low={trail.animal.shortest}
      high={trail.animal.longest}
      step={1.0}
      now={trail.stride}
      on.slide={hand.move_to(changed(trail, Change { stretch: value }))}
    />
    <Slider
      label="Bend"
      reading={words.bend(trail.bend)}
      low={-sharpest_bend}
      high={sharpest_bend}
      step={0.2}
      now={trail.bend}
      on.slide={hand.move_to(changed(trail, Change { bend: value }))}
    />
    <button class="small" on.click={moves.turn_around()}>
      <Icon name={icons.arrow_left_right}/>"Turn around"
    </button>
  </div>
}

// `on.slide` is given the amount by which the value has changed.
view Slider(label: Str, reading: Str, low: F64, high: F64, step: F64, now: F64, on.slide: F64) {
  <label class="slider">
    <span>{label}</span>
    <span class="reading">{reading}</span>
    <Range
      class="range"
      aria-label={label}
      aria-valuetext={reading}
      low={low}
      high={high}
      step={step}
      now={now}
      on.slide={on.slide(value)}
      on.change={moves.end_adjustment()}
      // A slider that's let go where it began sends no change.
      on.pointerup={moves.end_adjustment()}
      on.pointercancel={hand.put_back()}
      on.keydown={if event.key.starts_with("Arrow") { event.stop_propagation() }}
    />
  </label>
}
