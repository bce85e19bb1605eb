// Rectangles of whole pixels.
import ./step { Side, Window, max_side }

pub type Edge = Int where 0 <= it <= max_side

// The pixels along one axis from `start` up to `end`, which isn't included.
pub data Span { start: Edge, end: Edge } where start < end

pub data Area { x: Span, y: Span }

// The size of the whole scene at some resolution. An area's pixels are numbered on a grid.
pub data Grid { width: Side, height: Side }

// Claims that hold for columns and for lines alike are written for one axis.
pub type Axis = x | y

pub spec fn Area.along(self, axis: Axis) -> Span {
  if axis is :x { @x } else { @y }
}

pub spec fn Span.has(self, pixel: Int) -> Bool { @start <= pixel < @end }

// One of a rectangle's four sides.
pub type Border = first(Axis) | last(Axis)

// The column or the line of pixels that runs along the inside of a border.
pub spec fn Area.pixel_at(self, border: Border) -> Int {
  match border {
    :first(axis) => @along(axis).start
    :last(axis) => @along(axis).end - 1
  }
}

pub fn Span.size(self) -> Side { @end - @start }

pub fn Span.covers(self, other: Span) -> Bool { @start <= other.start and other.end <= @end }

fn Span.overlaps(self, other: Span) -> Bool { @start < other.end and other.start < @end }

fn Span.hull(self, other: Span) -> Span {
  Span { start: min(@start, other.start), end: max(@end, other.end) }
}

fn Span.inside(self, offset: Edge, size: Side) -> Span? {
  start = max(@start, offset)
  end = min(@end, offset + size)
  if start < end { Span { start, end } } else { none }
}

pub fn Grid.area(self) -> Area {
  Area { x: Span { start: 0, end: @width }, y: Span { start: 0, end: @height } }
}

pub fn Area.pixels(self) -> Int { @x.size() * @y.size() }

pub fn Area.covers(self, other: Area) -> Bool {
  // The plan's claims are worded with this, so it's tied to single pixels.
  claim result == every axis: Axis, pixel: Int {
    if other.along(axis).has(pixel) { @along(axis).has(pixel) }
  }

  // If it doesn't cover the other, it lacks a pixel at one of the other's ends.
  prove every axis: Axis {
    span = other.along(axis)
    span.has(span.start) and span.has(span.end - 1)
  }

  @x.covers(other.x) and @y.covers(other.y)
}

pub fn Area.overlaps(self, other: Area) -> Bool { @x.overlaps(other.x) and @y.overlaps(other.y) }

// The smallest rectangle that covers both.
pub fn Area.hull(self, other: Area) -> Area { Area { x: @x.hull(other.x), y: @y.hull(other.y) } }

// Gathers the smallest rectangle around several areas, one at a time. `gathered` is none before the
// first. Returns the rectangle so far.
pub fn widen(edit gathered: Area?, more: Area) -> ignorable Area {
  around = more.hull(gathered else more)
  gathered = around
  around
}

// The part that's inside the window, or none if no pixel is.
pub fn Area.inside(self, window: Window) -> Area? {
  Area { x: try @x.inside(window.x, window.width), y: try @y.inside(window.y, window.height) }
}
