import ./piece { Spot }
import ./roof { Roof, sample_roof }
import ./samples { laid_out, usual }

test "the cursor is always on the screen" (site: Roof, cursor: Spot, width: u8, height: u8) {
  port = Viewport.fitting(Layout.new(site), cursor.cell(), Int(width) + 1, Int(height) + 1)
  (x, y) = port.middle_of(cursor.cell().area())
  expect 0 <= x < port.width and 0 <= y < port.height and port.cell_at(x, y) == cursor.cell()
}

test "no cell is skipped" (site: Roof, cursor: Spot, width: u8, height: u8) {
  port = Viewport.fitting(Layout.new(site), cursor.cell(), Int(width), Int(height))
  for x in 0..port.width {
    expect 0 <= port.cell_at(x + 1, 0).x - port.cell_at(x, 0).x <= 1
  }

  for y in 0..port.height {
    expect 0 <= port.cell_at(0, y).y - port.cell_at(0, y + 1).y <= 1
  }
}

test "the roof grows to fill a large screen" {
  port = Viewport.fitting(Layout.new(sample_roof), Cell { x: 0, y: 0 }, 176, 112)
  expect port.cell_at(0, 0) == Cell { x: -2, y: 25 }
  expect port.cell_at(175, 111) == Cell { x: 41, y: -2 }
}

test "a distant tree doesn't push the roof off a small screen" {
  port =
    Viewport.fitting(laid_out(sample_roof, [usual(:tree, -90, -90)]), Cell { x: 5, y: 5 }, 48, 34)
  expect port.cell_at(47, 0) == Cell { x: 39, y: 23 }
    and port.cell_at(0, 33) == Cell { x: -8, y: -10 }
}
