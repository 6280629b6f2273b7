// A rectangle of the world, in meters.
import shading { Vec2, vec2 }

pub data Area { middle: Vec2, size: Vec2 }

pub fn Area.around(middle: Vec2, radius: F32) -> Area { Area { middle, size: vec2(2, 2) * radius } }

// The smallest area that takes in both.
pub fn Area.joined(self, other: Area) -> Area {
  first = (@middle - @size / 2).min(other.middle - other.size / 2)
  last = (@middle + @size / 2).max(other.middle + other.size / 2)
  Area { middle: first.mix(last, 0.5), size: last - first }
}

// The nearest place in the area. Along an axis where its size is negative, that's its middle.
pub fn Area.nearest(self, place: Vec2) -> Vec2 {
  half = @size.max(Vec2.zero()) / 2
  place.max(@middle - half).min(@middle + half)
}

// Where the middle of something of this size can be, if all of it is to be inside the area.
pub fn Area.room_for(self, size: Vec2) -> Area { Area { middle: @middle, size: @size - size } }
