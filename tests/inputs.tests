// The types that several tests generate their sessions from.

import keyboard { Point }

import ./typist { beside, cell }

pub type Finger = Int where 0 <= it <= 3

// This leaves finger 0 for the test to hold a key with.
pub type OtherFinger = Int where 1 <= it <= 3

// A number of milliseconds.
pub type Pause = Int where 0 <= it <= 500

pub type Column = Int where 0 <= it <= 6
pub type Across = Int where -20 <= it < 20
pub type Down = Int where -30 <= it < 30

// A pixel of a key in the small layout, given its row.
pub data Spot { column: Column, across: Across, down: Down }

pub fn Spot.point(self, is_top: Bool = true) -> Point {
  beside(cell(@column, if is_top { 0 } else { 1 }).middle(), @across, @down)
}

// Returns a pixel in the central area of the column's top key.
pub fn Spot.central_point(self) -> Point {
  beside(cell(@column, 0).middle(), @across.floor_div(2), @down.floor_div(2))
}
