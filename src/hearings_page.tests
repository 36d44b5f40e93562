import ./fixture { round_with }
import ./frames { lines_of, table_in }
import ./keyboard { enter }
import ./session { frame_after, screen_after, tall_screen, usual_screen }

test "h lists the alternatives, and counts a grid that has one inside a larger one" {
  expect screen_after(["h"]) == [
    "final › Hearings",
    "Hearings: 4 alternatives",
    "Words Listed Grids Ruling",
    "1A CAP, 3D PEN yes 3 undecided",
    "5A BEX, 3D TEX no 2 undecided",
    "1A COT, 2D ORE no 1 undecided",
    "1A CAP, 5A BEX, 3D PEX no 1 undecided",
    "1A CAP, 3D PEN",
    "a accept r reject u undo enter grids escape back q quit",
  ]
}

test "alternatives that tie go by their squares, and then by their letters" {
  round = round_with(["CATAREBEA", "YAPAREBEN", "WAZAREBEN", "ZZTAREBEN", "VATAREBEN"])
  expect table_in(frame_after(round, tall_screen, ["h"]), "Hearings").map(row => row[..6])
    == ["1A VAT", "1A ZZT", "1A WAZ", "1A YAP", "5A BEA"]
}

test "the hearings open even if no entry matches, or if there are none" {
  expect screen_after(["/zzz\r", "h"])[0] == "final › Hearings"
  expect screen_after(["/", "h"]).has("Filter: h")
  expect lines_of(frame_after(round_with(["CAT___BEN"]), usual_screen, ["h", enter, "a"]))
    .has("No entry has a wrong letter.")
}
