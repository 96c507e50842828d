import ./comic { Language }
import ./samples { saying, strip }
import ./shapes { oval, point }

// Takes each balloon's left and top, in the order of the script.
fn findings_at(corners: [(Int, Int)]) -> List<Text> {
  balloons =
    corners.map(((left, top)) => saying(oval(left, top, 24, 12), point(left, 70), "Hi.", ""))
  of_panel(fit.fit_page(strip(balloons), Language { code: "en" })[0])
}

test "a flagged panel says how its balloons are read" {
  expect findings_at([(20, 21), (80, 20)]) == []
  expect findings_at([(20, 40), (80, 20), (20, 23)])
    == ["is out of order: its balloons read 3, 2, 1"]
  expect findings_at([(20, 20), (20, 20)]) == ["has two balloons that start at the same point"]
}

test "where no order agrees with every pair, a pair that's read against the script is named" {
  expect findings_at([(20, 26), (60, 23), (100, 20)])
    == ["is out of order: balloon 3 is read before 1, and no reordering will do"]
}
