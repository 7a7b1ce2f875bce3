import test_tabs
import ./helpers { news, open_studio, paint_at, save, set_tape }

with test_tabs

test "the news tells of a filled hole and a flat battery together, and then of the rewind" {
  tab = open_studio(5, 3)
  for row in [1, 3] { paint_at(tab, "Wall", List.filled_by(5, i => (row, i + 1))) }
  for (brush, column) in [("Robot", 1), ("Crate", 2), ("Hole", 3), ("Exit", 5)] {
    paint_at(tab, brush, [(2, column)])
  }

  set_tape(tab, ["blank"])
  tab.type("Battery", "1")
  expect save(tab) == ""
  tab.press("d")
  expect news(tab)
    == "Recorded right, and filled a hole. The battery is flat, but you can still wind."
  tab.press("q")
  expect news(tab) == "Rewound right, which makes left."
}
