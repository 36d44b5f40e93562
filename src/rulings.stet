// What the judges have decided about each alternative.
import ./alternative { Alternative }

pub type Ruling = undecided | accepted | rejected

// An alternative is known by its letters, so a ruling outlasts any change to the grids.
pub type Rulings { pub readonly made: Map<Alternative, Ruling> = Map() }

pub fn Rulings.new() -> Rulings { Rulings {} }

pub fn Rulings.on(self, alternative: Alternative) -> Ruling {
  @made.get(alternative) else :undecided
}

// Returns the alternatives that are accepted or rejected here, and aren't the same in `later`.
pub fn Rulings.changed_in(self, later: Rulings) -> List<Alternative> {
  @made.keys().filter(alternative => later.on(alternative) != @on(alternative))
}

pub fn Rulings.set(edit self, alternative: Alternative, ruling: Ruling) {
  // A ruling cancels no other.
  claim every other: Alternative {
    @on(other) == if other == alternative { ruling } else { (old self).on(other) }
  }

  if ruling is :undecided {
    @made.retain((other, _) => other != alternative)
  } else {
    @made[alternative] = ruling
  }
}
