// The marks that hazards leave on the land.
import ./grid { Square }
import ./hazards { Danger, Hazard }

pub data Clue { hazard: Hazard, at: Square }

// No danger is more than this many squares from a clue to it.
pub const warning_range = 2

// `range` is how near she has to walk to notice it without stopping to look.
pub data Sign { title: Str, glyph: Char, range: Int, sight: Str, lesson: Str }

pub table sign_of(hazard: Hazard) -> Sign {
  :flood    => Sign {
    title: "flood debris",
    glyph: '≈',
    range: 1,
    sight: "Old sticks and silt are tangled in the bushes.",
    lesson: "Floods rise higher than this. Camp 2 m above the stream.",
  }
  :runoff   => Sign {
    title: "flattened grass",
    glyph: '=',
    range: 1,
    sight: "The grass lies flat and muddy, all combed one way.",
    lesson: "Rain runs or pools here. Keep out of gullies and dips.",
  }
  :limb     => Sign {
    title: "dead limbs",
    glyph: 'Y',
    range: 1,
    sight: "Grey, barkless limbs hang overhead.",
    lesson: "Any wind can drop them. Stay two squares from the tree.",
  }
  :rockfall => Sign {
    title: "broken rock",
    glyph: 'o',
    range: 1,
    sight: "Sharp, pale rocks lie about, with no moss on them yet.",
    lesson: "Rain loosens more, above and below. Stay three squares away.",
  }
  :gale     => Sign {
    title: "leaning trees",
    glyph: '/',
    range: 2,
    sight: "A few stunted trees all lean the same way.",
    lesson: "Gales blow the way they lean. Shelter in or behind woods.",
  }
  :frost    => Sign {
    title: "frosted ferns",
    glyph: '*',
    range: 1,
    sight: "The ferns here are browned by frost, in summer.",
    lesson: "Cold air pools here on clear nights. Camp higher up.",
  }
  :wildfire => Sign {
    title: "dry needles",
    glyph: '%',
    range: 1,
    sight: "Deep, dry needles crackle underfoot.",
    lesson: "A fire would spread. Light it two squares away, or more.",
  }
}

pub fn Clue.sign(self) -> Sign { sign_of(@hazard) }

pub fn Clue.warns_of(self, danger: Danger) -> Bool {
  @hazard == danger.hazard and @at.distance(danger.at) <= warning_range
}

// Dead limbs and dry needles only reach the squares beside them, so these ones didn't do it.
pub fn Clue.is_too_far_to_cause(self, danger: Danger) -> Bool {
  @hazard is :limb | :wildfire and @at.distance(danger.at) > 1
}

// Picks the place for a clue to `danger` that warns of the most in `unmarked`, so that a broad
// hazard leaves a few clues and not dozens.
fn best_clue(danger: Danger, unmarked: [Danger]) -> Clue {
  claim result.warns_of(danger)

  choices = unmarked
    .map(other => Clue { hazard: other.hazard, at: other.at })
    .filter(clue => clue.warns_of(danger))
  own = Clue { hazard: danger.hazard, at: danger.at }
  choices.max_by(clue => unmarked.count(other => clue.warns_of(other))) else own
}

fn is_marked(danger: Danger, clues: [Clue]) -> Bool { clues.any(clue => clue.warns_of(danger)) }

// Adds clues until every one of these dangers has one.
pub fn mark(edit clues: List<Clue>, dangers: [Danger]) {
  claim every danger in dangers { is_marked(danger, clues) }

  // No clue is lost, and each new one warns of a danger that had none.
  claim every clue in old clues { clues.has(clue) }
  claim every clue in clues {
    (old clues).has(clue)
      or any danger in dangers { clue.warns_of(danger) and not is_marked(danger, old clues) }
  }

  for danger in dangers {
    if not is_marked(danger, clues) {
      unmarked = dangers.filter(other => not is_marked(other, clues))
      clues.push(best_clue(danger, unmarked))
    }
  }
}
