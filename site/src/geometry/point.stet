// Points on the cutting board, in centimeters from its middle, with y pointing up.
import json { Json }

pub data Point { x: F64 = 0.0, y: F64 = 0.0 }
pub Point is vector
pub Point is Json

pub fn Point.new(x: F64, y: F64) -> Point { Point { x, y } }

// The direction that's `angle` radians counterclockwise from the x axis.
pub fn Point.toward(angle: F64) -> Point { Point(angle.cos(), angle.sin()) }

pub fn Point.angle(self) -> F64 { @y.atan2(@x) }
pub fn Point.length(self) -> F64 { @dot(self).sqrt() }
pub fn Point.distance_to(self, other: Point) -> F64 { (other - self).length() }
pub fn Point.dot(self, other: Point) -> F64 { @x * other.x + @y * other.y }
pub fn Point.cross(self, other: Point) -> F64 { @x * other.y - @y * other.x }
pub fn Point.turned_left(self) -> Point { Point(-@y, @x) }
pub fn Point.mix(self, other: Point, share: F64) -> Point { self + (other - self) * share }

// The same direction, one centimeter long. Zero has no direction, and stays zero.
pub fn Point.unit(self) -> Point {
  if @length() == 0.0 { self } else { self / @length() }
}
