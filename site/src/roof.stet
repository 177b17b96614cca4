// Turns the measurements of a house into sections, each with its outline from above and its area.
import json { Json }
import ./roof_rules { first_section, name_in, sections_in, spot_in }
import ./section { SquareFeet }

pub type Feet = Int where 1 <= it <= 500, "Give a whole number of feet, from 1 to 500."

// The inches that a roof rises in a foot.
pub type Pitch = Int where 0 <= it <= 24, "A pitch is from 0 to 24 in 12."

pub const max_strips = 6
pub type Strips = Int where 1 <= it <= max_strips

pub table Shape | label: Str {
  gable         | "Gable"
  hip           | "Hip"
  shed          | "Single slope"
}

// These are as seen from the street, which is at the bottom of the diagram.
pub type Side = front | back | left | right

// A block of the building with a roof of its own, such as the house or the garage.
pub data Part {
  name: Text,
  shape: Shape = :gable,
  width: Feet,
  depth: Feet,
  pitch: Pitch = 6,
  // How many sections each long slope is cut into.
  strips: Strips = 1,
  // The ridge runs from front to back, and not along the street.
  is_turned: Bool = false,
  // Where it stands beside the parts before it. The first part ignores this.
  side: Side = :right,
}

Shape is Json
Side is Json
Part is Json

pub data Point { x: F64, y: F64 }

pub data Facet { name: Text, faces: Side, outline: List<Point>, area: SquareFeet }

pub data Bounds { left: F64, top: F64, right: F64, bottom: F64 }

// The whole roof from above, with a facet for each section.
pub data Layout { facets: List<Facet>, bounds: Bounds }

// Sections are lettered as a spreadsheet's columns are.
pub fn letter(index: Size) -> Text {
  last = "{Char(u8(65 + index % 26))}"
  if index < 26 { last } else { letter(index / 26 - 1) + last }
}

// The first part is the main one, and its back left corner is the origin.
pub fn lay_out(parts: [Part]) -> Layout {
  claim result.facets.size == first_section(parts, parts.size)
  claim every p, part in parts {
    every number in 0..sections_in(part) {
      is_facet_of(result.facets[first_section(parts, p) + number], part, number)
    }
  }

  var facets = List<Facet>(), taken = List<Bounds>()
  for part in parts {
    plot = place(part, parts[0], taken)
    facets.append(part.facets(Point { x: plot.left, y: plot.top }))
    taken.push(plot)
  }

  Layout { facets, bounds: around(taken) }
}

spec fn is_facet_of(facet: Facet, part: Part, number: Int) -> Bool {
  facet.faces == spot_in(part, number).faces and facet.name == name_in(part, number)
}

// A part is centered on a wall of the main one, and moves out past any others that are in its way.
fn place(part: Part, main: Part, taken: [Bounds]) -> Bounds {
  (width, depth) = (F64(part.width), F64(part.depth))
  if taken.is_empty() {
    return Bounds { left: 0.0, top: 0.0, right: width, bottom: depth }
  }

  (x, y) = ((F64(main.width) - width) / 2.0, (F64(main.depth) - depth) / 2.0)
  column = around(taken.filter(other => other.left < x + width and x < other.right))
  row = around(taken.filter(other => other.top < y + depth and y < other.bottom))
  (left, top) = match part.side {
    :front => (x, column.bottom)
    :back => (x, column.top - depth)
    :left => (row.left - width, y)
    :right => (row.right, y)
  }

  Bounds { left, top, right: left + width, bottom: top + depth }
}

// The smallest box that holds these and the origin.
fn around(plots: [Bounds]) -> Bounds {
  var box = Bounds { left: 0.0, top: 0.0, right: 0.0, bottom: 0.0 }
  for plot in plots {
    (box.left, box.top) = (min(box.left, plot.left), min(box.top, plot.top))
    (box.right, box.bottom) = (max(box.right, plot.right), max(box.bottom, plot.bottom))
  }

  box
}

// A piece of one part, drawn as if its ridge ran along the street. `strip` counts from 1.
data Piece { faces: Side, strip: Int? = none, outline: List<Point> }

pub fn Part.section_count(self) -> Size {
  claim result == sections_in(self)

  @pieces().size
}

// Parts that are cut alike have the same sections in the same order, whatever their size.
pub fn Part.is_cut_like(self, other: Part) -> Bool {
  (@shape, @strips, @is_turned) == (other.shape, other.strips, other.is_turned)
}

fn Part.facets(self, corner: Point) -> List<Facet> {
  claim result.size == sections_in(self)
  claim every number, facet in result { is_facet_of(facet, self, number) }

  slope = F64(144 + @pitch * @pitch).sqrt() / 12.0
  @pieces().map(piece => {
    faces = if @is_turned { piece.faces.turned() } else { piece.faces }
    outline = piece.outline.map(point => {
      (x, y) = if @is_turned { (point.y, point.x) } else { (point.x, point.y) }
      Point { x: corner.x + x, y: corner.y + y }
    })

    area = (signed_area(outline).abs() * slope).round().to_int() else panic("the feet are limited")
    Facet { name: @name_of(piece, faces), faces, outline, area: max(area, 1) }
  })
}

fn Part.name_of(self, piece: Piece, faces: Side) -> Text {
  slope = if @shape == :shed { "{@name}" } else { "{@name} {faces.name}" }
  if piece.strip is some(strip) and @strips > 1 { "{slope} {strip}" } else { slope }
}

fn Side.turned(self) -> Side {
  match self {
    :front => :right
    :back => :left
    :left => :back
    :right => :front
  }
}

fn Part.pieces(self) -> List<Piece> {
  length = F64(if @is_turned { @depth } else { @width })
  span = F64(if @is_turned { @width } else { @depth })
  if @shape == :shed {
    return @cut(Slope { faces: :front, length, eave: span, ridge: 0.0 })
  }

  // A hip's slopes have one pitch, so they all run equally far in, and its ridge lies the long way.
  hip = if @shape == :hip { min(length, span) / 2.0 } else { 0.0 }
  run = if @shape == :hip { hip } else { span / 2.0 }
  var pieces = @cut(Slope { faces: :front, length, eave: span, ridge: span - run, hip })
  pieces.append(@cut(Slope { faces: :back, length, eave: 0.0, ridge: run, hip }))
  if @shape == :hip {
    for (faces, eave, peak) in [(Side.left, 0.0, hip), (Side.right, length, length - hip)] {
      corners = [(eave, 0.0), (peak, run), (peak, span - run), (eave, span)]
      pieces.push(Piece { faces, outline: corners.map(((x, y)) => Point { x, y }) })
    }
  }

  pieces
}

// `eave` and `ridge` are the y of its two long edges, and `hip` is how far each end leans in.
data Slope { faces: Side, length: F64, eave: F64, ridge: F64, hip: F64 = 0.0 }

fn Slope.top_at(self, x: F64) -> Point {
  from_end = min(x, @length - x)
  climbed = if from_end >= @hip { 1.0 } else { from_end / @hip }
  Point { x, y: @eave + (@ridge - @eave) * climbed }
}

// Cuts a slope into strips that run from its eave to its ridge.
fn Part.cut(self, slope: Slope) -> List<Piece> {
  List.filled_by(@strips, i => {
    start = slope.length * F64(i) / F64(@strips)
    end = slope.length * F64(i + 1) / F64(@strips)
    var outline: List<Point> = [Point { x: start, y: slope.eave }, slope.top_at(start)]
    for bend in [slope.hip, slope.length - slope.hip] {
      if start < bend < end { outline.push(slope.top_at(bend)) }
    }

    outline.extend([slope.top_at(end), Point { x: end, y: slope.eave }])
    Piece { faces: slope.faces, strip: i + 1, outline }
  })
}

fn signed_area(outline: [Point]) -> F64 {
  var twice = 0.0
  for i, a in outline {
    b = outline[(i + 1) % outline.size]
    twice += a.x * b.y - b.x * a.y
  }

  twice / 2.0
}

pub fn Facet.width(self) -> F64 {
  var left = @outline[0].x, right = @outline[0].x
  for point in @outline { (left, right) = (min(left, point.x), max(right, point.x)) }
  right - left
}

// The center of gravity, which is where a label fits best.
pub fn Facet.center(self) -> Point {
  var x = 0.0, y = 0.0
  for i, a in @outline {
    b = @outline[(i + 1) % @outline.size]
    weight = a.x * b.y - b.x * a.y
    x += (a.x + b.x) * weight
    y += (a.y + b.y) * weight
  }

  scale = 6.0 * signed_area(@outline)
  Point { x: x / scale, y: y / scale }
}
