// What a mother keeps in mind while the viewer guides her.
import shading { Vec2 }

// `calls` has the places where she has called since her last rest or parting.
pub data Guidance { calls: List<Vec2> = [] }
