// Removing a truck and adding one, on the screen.
import system { FakeDisk }
import ./desk { Desk, down, escape, last_logged }
import ./samples { sample_route }

with Fs, Disk, FileInfo, FileControl = FakeDisk.new()

test "a truck is only removed after y, and then needs no room" {
  var desk = Desk.open(sample_route(), ["0 Alpha 5 km"], 0)
  desk.press(down + "x" + each("n", escape, "\r" + escape) + "y")
  expect desk.shows("3 trucks") and desk.shows("regroup at Farm")
  desk.press("x")
  expect desk.shows("Remove Bravo from the head count?")
  desk.press("y")
  expect last_logged() == "2027-03-01T08:00:00Z Bravo removed"
  expect desk.shows("2 trucks (Bravo removed), 1 never heard.") and desk.shows("regroup at Ford")
}

test "a truck is added, or brought back with its reports" {
  var desk = Desk.open(sample_route(), ["0 Alpha 5 km", "0 Alpha removed"], 0)
  desk.press("aDelta\raalpha\r")
  expect desk.app.row_names() == ["Alpha", "Bravo", "Charlie", "Delta"]
  expect desk.shows("1 Alpha 1 5.0 km") and desk.shows("regroup at Bridge")
}

test "a call sign has to be one word, and new" {
  var desk = Desk.open(sample_route(), [], 0)
  desk.press("a" + each("", "Big Red") + "\r")
  expect desk.shows("A call sign is one word.")
  desk.press(escape + "aBRAVO\r")
  expect desk.shows("BRAVO is already in the head count.") and last_logged() == ""
}

test "with every truck removed, one can still be added" {
  var desk = Desk.open(sample_route(), [], 0)
  desk.press("xyxyxyxyr")
  expect desk.shows("0 trucks") and desk.app.dialog is none
  desk.press("aEcho\r")
  expect desk.app.row_names() == ["Echo"]
}
