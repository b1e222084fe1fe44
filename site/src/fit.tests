// No clue is cut off, in any window from 320 pixels wide up, and the floor doesn't move for one.
import test_tabs { BoundingBox, BrowserTab, css }
import ./heaps { Heaps }
import ./pages { ChosenHeaps, encloses, evidence_at_rest, open_covered, use_sizes }

with test_tabs

// The floor's place follows from the canvas's.
data Device { width: Int, height: Int, canvas: BoundingBox }

// Notes where the picture is in each window, and then goes back to one that has room to play in.
fn measure(tab: BrowserTab, windows: [(Int, Int)]) -> List<Device> {
  var devices = List<Device>()
  for (width, height) in windows {
    tab.resize(width, height)
    devices.push(Device { width, height, canvas: tab.bounding_box(css("canvas")) })
  }

  tab.resize(1100, 760)
  devices
}

fn check_clues(tab: BrowserTab, devices: [Device]) {
  for device in devices {
    tab.resize(device.width, device.height)
    window = BoundingBox { x: 0, y: 0, width: F64(device.width), height: F64(device.height) }
    (row, canvas) = (tab.bounding_box(css(".evidence")), tab.bounding_box(css("canvas")))
    cut = tab.bounding_boxes(css(".lit, .clue"))
      .filter(box => not encloses(row, box) or not encloses(window, box) or box.overlaps(canvas))
    expect (device, cut) == (Device { ..device, canvas }, [])
  }
}

test "a narrow phone shows all of five clues"
    with Heaps = ChosenHeaps { title: "Only small cartons", totals: [98_669] } {
  set_time_limit(20m)
  tab = open_covered(7, has_touch_screen: true)
  phones = measure(tab, [(360, 740), (320, 568)])
  use_sizes(tab, [7, 8, 11, 13, 15])
  expect evidence_at_rest(tab)
    == ["1 lit", "7s leave 4", "8s leave 5", "11s leave 10", "13s leave 12", "15s leave 14"]
  check_clues(tab, phones)
}

test "a narrow phone shows all of the great heap's four clues"
    with Heaps = ChosenHeaps { title: "The great heap", totals: [93_499] } {
  set_time_limit(20m)
  tab = open_covered(6, has_touch_screen: true)
  phones = measure(tab, [(360, 740), (320, 568), (375, 667)])
  use_sizes(tab, [11, 14, 25, 27])
  expect evidence_at_rest(tab)
    == ["1 lit", "11s leave 10", "14s leave 7", "25s leave 24", "27s leave 25"]
  check_clues(tab, phones)
}
