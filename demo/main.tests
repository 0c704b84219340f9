import system { FakeStdout }

test "the demo reveals each target" {
  var stdout = FakeStdout.new()
  with Console = edit stdout { main() }
  expect stdout.out.utf8_lossy().trim() == """
    The hit is hidden.
      The carousel scrolls to (640, 0).
      The panel scrolls to (0, 570).
      The page scrolls to (0, 1540).
      Now it's fully visible.
    The same hit is fully visible.
      Now it's fully visible.
    A hit that straddles two pages of the carousel is cut to 60 by 30.
      The carousel scrolls to (680, 0).
      Now it's fully visible.
    A wide banner is hidden.
      The carousel scrolls to (1000, 0).
      The panel scrolls to (0, 620).
      Now it's cut to 320 by 120.
    """
}
