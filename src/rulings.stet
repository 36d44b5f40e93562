// What the judges have decided about each alternative.
import ./alternative { Alternative }

pub type Ruling = undecided | accepted | rejected

// An alternative is known by its letters, so a ruling outlasts any change to the grids.
pub type Rulings { pub readonly made: Map<Alternative, Ruling> = Map() }

pub fn Rulings.new() -> Rulings { Rulings {} }

pub fn Rulings.on(self, alternative: Alternative) -> Ruling {
  @made.get(alternative) else :undecided
}

pub fn Rulings.set(edit self, alternative: Alternative, ruling: Ruling) {
  // A ruling cancels no other.
  claim every other: Alternative {
    @on(other) == if other == alternative { ruling } else { (old self).on(other) }
  }

  if ruling is :undecided {
    @made.retain((other, _) => other != alternative)
  } else {
    @made[alternative] = ruling
  }
}
