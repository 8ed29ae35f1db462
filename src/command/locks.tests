// What becomes of locked lines that an edit takes out or moves.
import server/scenarios
import ../main { with_tool }
import ./runs { remarks, xsheet }
import ./scenes { park, sheet, two_greetings, walk }

test "a locked line that's cut out whole is named" with scenarios {
  with_tool(() => {
    outcome = xsheet(park, "cut 25 36")
    expect outcome.exit_code == 0
    expect outcome.stderr.ends_with(
      "36 frames on 4 layers\nthe locked line greeting was cut out whole\n"
    )
  })
}

test "a cut that's wider than a locked line takes it whole, and the next line moves up"
    with scenarios {
  with_tool(() => {
    outcome = xsheet(two_greetings(), "cut 4 9\n")
    expect outcome.stdout == sheet(18, [
      "{walk}; track hi H A*2 I; lock second 11 14",
      "layer hero; loop walk 3; loop walk 15 from 2",
      "layer mouth; hold REST 10; play hi; hold REST 4",
    ])
    expect remarks(outcome) == ["the locked line first was cut out whole"]
  })
}

test "each layer can have its own drawings, and only the lines that are cut are named"
    with scenarios {
  locks = "lock one 1 1; lock two 2 2; lock three 3 3"
  talk = sheet(3, [locks, "layer ann; hold A 3", "layer bo; hold B 3"])
  with_tool(() => {
    outcome = xsheet(talk, "cut 2 2\ninsert 1 after 3\nshow bo Y\nshow ann X")
    expect outcome.stdout == sheet(3, [
      "lock one 1 1; lock three 2 2",
      "layer ann; hold A 2; hold X 1",
      "layer bo; hold B 2; hold Y 1",
    ])
    expect outcome.stderr.ends_with("2 layers\nthe locked line two was cut out whole\n")
  })
}
