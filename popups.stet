// Places what pops up above a key.

import ./geometry { Coordinate, Length, Point, Rect }

pub data Cell { rect: Rect, text: Text }

// Counts the pixels across from the cell to a finger. It's 0 above or below the cell.
pub spec fn Cell.distance_to(self, x: Coordinate) -> Int {
  max(max(@rect.x - x, x - (@rect.right() - 1)), 0)
}

// Returns a rectangle of the key's size that's just above it, or as high as the screen allows.
pub fn above(key: Rect, screen: Rect) -> Rect {
  require screen.encloses(key)

  Rect { ..key, y: max(key.y - key.height, screen.y) }
}

// Puts the choices in one row on the screen, and returns their cells in the same order. The first
// is above the key. The rest go to its right, and then to its left when that side is full. Cells
// are as wide as the key, or narrower if the row wouldn't fit.
pub fn place(choices: [Text], key: Rect, screen: Rect) -> List<Cell> {
  require 1 <= choices.size <= screen.width and screen.encloses(key)

  claim result.size == choices.size
  claim every index, cell in result { cell.text == choices[index] and screen.encloses(cell.rect) }
  claim every i in 0..result.size {
    every j in 0..i { not result[i].rect.overlaps(result[j].rect) }
  }

  claim every cell in result { cell.rect.y == result[0].rect.y }

  width = min(key.width, screen.width / choices.size)
  above_key = key.x + (key.width - width) / 2
  on_right = min((screen.right() - above_key) / width, choices.size)
  on_left = choices.size - on_right

  // The room on both sides may only add up to enough if the row moves by part of a cell.
  left = max(above_key - on_left * width, screen.x)
  y = above(key, screen).y
  List.filled_by(choices.size, index => {
    column = if index < on_right { on_left + index } else { choices.size - 1 - index }
    Cell {
      rect: Rect { x: left + column * width, y, width, height: key.height },
      text: choices[index],
    }
  })
}

// An open accent strip. Its first cell is the key's own character.
pub type Strip { pub readonly cells: List<Cell>, pub readonly selected: Size }
  where selected < cells.size

// Every cell is on the screen, and has its columns of pixels to itself.
pub spec fn Strip.is_on(self, screen: Rect) -> Bool {
  every i, cell in @cells {
    screen.encloses(cell.rect) and every j in 0..i {
      @cells[j].rect.right() <= cell.rect.x or cell.rect.right() <= @cells[j].rect.x
    }
  }
}

// No cell is closer to a finger than the selected one.
pub spec fn Strip.follows(self, x: Coordinate) -> Bool {
  every cell in @cells { @cells[@selected].distance_to(x) <= cell.distance_to(x) }
}

// This is the text of a cell that's as close to a finger as any.
pub spec fn Strip.is_closest(self, text: Str, x: Coordinate) -> Bool {
  any closest in @cells {
    closest.text == text and every cell in @cells { closest.distance_to(x) <= cell.distance_to(x) }
  }
}

pub fn Strip.new(take cells: List<Cell>) -> Strip {
  require not cells.is_empty()

  Strip { cells, selected: 0 }
}

// Selects the cell that's closest to a finger. Height doesn't matter, so the finger needn't cover
// the strip.
pub fn Strip.select(edit self, x: Coordinate) {
  claim @follows(x)

  @selected = @cells.find_min_by(cell => cell.rect.distance_to(Point { x, y: cell.rect.y }))
    else panic("a strip has cells")
}

pub fn Strip.choice(self) -> Str { @cells[@selected].text }
