// What the page says about the templates.
import ./ghosts/walker { speed }
import ./rules/animals { Animal }
import ./rules/layout { enough_chalk }
import ./rules/survey { Fit, Survey }
import ./rules/trail { Trail }

const winds = ["north", "northeast", "east", "southeast", "south", "southwest", "west", "northwest"]

pub fn compass(bearing: F64) -> Str {
  winds[(bearing / 45.0).round().to_int_clamped().floor_mod(8)]
}

pub fn meters(centimeters: F64) -> Text { "{(centimeters / 100.0).to_fixed(2)} m" }

pub fn bend(degrees: F64) -> Text {
  if degrees.abs() < 0.15 { return "straight" }
  "{degrees.abs().to_fixed(1)}°/m {if degrees < 0.0 { "left" } else { "right" }}"
}

pub fn pace(trail: Trail) -> Text { "{(speed(trail) * 0.036).to_fixed(0)} km/h" }

pub fn standing(fit: Fit, survey: Survey) -> Text {
  prints = fit.claimed().with_noun("print", "prints")
  if fit.is_loose() { return "On {prints}, {fit.missing()} missing" }
  if fit.claimed() == 0 { return "Not on the rock" }
  shared = survey.shared(fit)
  if shared > 0 { "On {prints}, {shared} shared" } else { "Fits {prints}" }
}

pub fn clue(trail: Trail) -> Text {
  animal = trail.animal.title.lower_ascii()
  "The marked prints are one {animal}'s. It was heading {compass(trail.heading)}. Ask again to have its trail laid."
}

pub fn still_to_find(count: Int) -> Text {
  if count == 0 { return "Every trail is found" }
  "{count.with_noun("trail", "trails")} still to find"
}

// What a screen reader says for a card's number, or for its being gray.
pub fn left_on_card(count: Int) -> Text {
  if count == 0 { "None left to find" } else { still_to_find(count) }
}

pub fn refusal(animal: Animal, chalked: Int) -> Text {
  "The {animal.title.lower_ascii()} can't be laid through these {chalked} prints."
}

// Says what to do next. `chalked` is the count of chalked prints, if the chalk is in hand.
pub fn advice(survey: Survey, chosen: Int?, chalked: Int?) -> Text {
  free = survey.free()
  if chalked is some(count) and free >= enough_chalk {
    if count >= enough_chalk { return "Pick an animal's card, to lay it through the chalk." }
    return "Tap four prints that one animal may have left, or use the arrows and Space."
  }

  if survey.fits.is_empty() {
    return "Pick a template that looks like some of the prints, or chalk four of one trail first."
  }

  if survey.is_solved() {
    return "Every print belongs to one trail. Press the rock to see the animals walk."
  }

  if chosen is some(index) and not survey.fits[index].fits() {
    return "Slide the film until the L ring is on a left foot. Pull the R ring onto a right foot of that trail. The diamond bends it."
  }

  if survey.claimants.any(count => count > 1) {
    "The circled prints are under two templates, but each print has only one maker."
  } else if survey.explained() == survey.claimants.size {
    "Every print is explained, but a spare template has feet on bare rock. Lift it off."
  } else if survey.fits.any(fit => fit.is_loose()) {
    "A template still has feet on bare rock. Press it to pick it up again."
  } else if free < enough_chalk {
    "Only {free.with_noun("print is", "prints are")} left, so a laid template may have to move. A hint can mend it."
  } else {
    "Who left the rest? Pick another template, or chalk four prints of one trail."
  }
}
