import ./camp { Camp }
import ./grid { squares }
import ./play { Game, camp_at }
import ./sample_games { scouted }
import ./screens { highlighted_squares, selected_row, square_named }
import ./witness { Witness, is_within }

// Returns whether the danger was real, for each clue that the page lists.
fn expect_clues(edit game: Game, witness: Witness, site: Camp) -> Set<Bool> {
  (seen, missed) = (witness.seen(game), witness.walked_past(game))
  (listed, world) = (seen + missed, game.app.world)
  expect camp_at(edit game, site).contains(
    " and walked past {missed.size} unseen. You never came near the other {world.clues.size - listed.size}."
  )
  expect game.screen().contains("You saw {seen.size} clue")

  glyphs = screens.map_glyphs(game.press("3"))
  for square in squares {
    kinds = listed.filter(clue => clue.at == square).map(clue => clue.hazard)
    if square != site.tent or not kinds.is_empty() {
      expect screens.marks(glyphs.at(square), kinds)
    }
  }

  // Just the clues that she missed are on red, unless they're selected.
  (shown, selected) = (screens.map_backgrounds(game.frame()), highlighted_squares(edit game))
  for square in squares.filter(each => not selected.has(each)) {
    expect (shown.at(square) == :rgb(150, 30, 30)) == missed.any(clue => clue.at == square)
  }

  var rows = Set<Text>(), outcomes = Set<Bool>()
  for _ in listed {
    row = selected_row(edit game)
    clue = listed.first_where(each => row.ends_with(" {each.at.label()} {each.sign().title}"))
      else panic("{row} isn't a clue that she came near")
    expect row.starts_with(if seen.has(clue) { "✓" } else { "!" }) and not rows.has(row)
    rows.add(row)

    details = screens.messages(game.screen())
    was_real = world.dangers_in(:tonight)
      .any(danger => danger.hazard == clue.hazard and is_within(danger.at, clue.at, 2))
    expect details[0].contains("{clue.sign().title} at {clue.at.label()}")
    expect details[1] == "{clue.sign().glyph} {clue.sign().lesson}"
    expect details[2]
      == if was_real {
        "Last night, the danger was real within two squares of it."
      } else {
        "Last night's weather didn't bring it on."
      }

    expect highlighted_squares(edit game) == [clue.at]
    outcomes.add(was_real)
    _ = game.press("j")
  }

  outcomes
}

test "the clues' counts, map and rows follow her walk, and tell which dangers were real" (
  number: u32,
  route: u32,
) {
  set_time_limit(120s)
  var (game, witness, site) = scouted(number, route)
  _ = expect_clues(edit game, witness, site)
}

test "a cloudburst makes some clues come true, and not others" {
  var (game, witness, site) = scouted(1, 5)
  expect expect_clues(edit game, witness, site) == Set.of([true, false])
}

test "the unseen clues are listed and then the seen ones, each from west to east" {
  var game = Game.new(7)
  page = game.press("wwddddww t\rx\r3")
  rows = screens.list_rows(page)
  expect rows.map(row => row.words().list()[..2].join(" "))
    == ["! B12", "! D10", "! G10", "! H10", "✓ B11", "✓ C8", "✓ D7", "✓ D7"]
  expect rows[6].ends_with("flattened grass") and rows[7].ends_with("frosted ferns")

  glyphs = screens.map_glyphs(page)
  expect ["E6", "E7", "E8", "D7"].map(label => glyphs.at(square_named(label)))
    == ["/\\", "• ", "• ", "*="]
}

test "a clue on the tent's square hides it on the third page, and half of it on the fourth" {
  var game = Game.new(61)
  tent = square_named("A15")
  expect screens.map_glyphs(game.press("ssst\rx\r3")).at(tent) == "o "
  expect screens.map_glyphs(game.press("4")).at(tent) == "o\\"
  expect screens.map_backgrounds(game.frame()).at(tent) == map.tent.paper.color()
}
