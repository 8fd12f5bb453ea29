import ./bounce { Material }
import ./units { cm }
import ./vector { Vector }

// A rectangle, in centimeters.
pub data Area { left: Int, top: Int, right: Int, bottom: Int }

// The two sides may be given in either order, since half of the building is a mirror image.
pub fn Area.new(one_side: Int, other_side: Int, top: Int, bottom: Int) -> Area {
  Area { left: min(one_side, other_side), top, right: max(one_side, other_side), bottom }
}

pub fn Area.overlaps(self, other: Area) -> Bool {
  @left < other.right and other.left < @right and @top < other.bottom and other.top < @bottom
}

// Anything still that the marble can hit.
pub data Solid { area: Area, material: Material, is_table: Bool = false }

// The way from the solid's nearest point to `point`. Both are in the marble's units.
pub fn Solid.offset_to(self, point: Vector) -> Vector {
  Vector {
    x: point.x - max(cm(@area.left), min(point.x, cm(@area.right))),
    y: point.y - max(cm(@area.top), min(point.y, cm(@area.bottom))),
  }
}

pub fn Solid.distance_squared(self, point: Vector) -> Int { @offset_to(point).length_squared() }
