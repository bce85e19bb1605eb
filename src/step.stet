// The processing steps and their settings.

// The spec gives no limits. These are far beyond any real scene, and keep the arithmetic exact.
pub const max_side = 10_000_000
pub const max_radius = 10_000
pub const max_gain = 10_000
pub const max_factor = 10_000

pub type Side = Int where 1 <= it <= max_side
pub type Offset = Int where 0 <= it < max_side
pub type Radius = Int where 1 <= it <= max_radius
pub type Gain = Int where 1 <= it <= max_gain
pub type Hundredths = Decimal(2)
pub type Factor = Hundredths where 1 <= it <= max_factor

// A crop's window is in the scene's own pixels, so it means the same ground above a shrink and
// below one.
pub data Window { x: Offset, y: Offset, width: Side, height: Side }

// A radius is in pixels of the image that the step receives, and a gain is a percentage.
pub type Step = crop(Window) | smooth(Radius) | sharpen(Radius) | shrink(Factor) | calibrate(Gain)

pub table Kind | title: Str  | summary: Str {
  crop         | "Crop"      | "keeps a window, and the border needed below"
  smooth       | "Smooth"    | "averages the pixels within a radius"
  sharpen      | "Sharpen"   | "adds contrast within a radius"
  shrink       | "Shrink"    | "divides the width and height by a factor"
  calibrate    | "Calibrate" | "scales each pixel's brightness"
}

pub fn Step.kind(self) -> Kind {
  // Swaps are declared by kind, so a step that passed for another kind could pass the wrong steps.
  claim (result is :crop) == (self is :crop(_)) and (result is :shrink) == (self is :shrink(_))
  claim (result is :smooth) == (self is :smooth(_))
    and (result is :sharpen) == (self is :sharpen(_))

  match self {
    :crop(_) => :crop
    :smooth(_) => :smooth
    :sharpen(_) => :sharpen
    :shrink(_) => :shrink
    :calibrate(_) => :calibrate
  }
}

pub fn Step.title(self) -> Text {
  settings = match self {
    :crop(window) => "{window.width}×{window.height} at {window.x},{window.y}"
    :smooth(radius) | :sharpen(radius) => "radius {radius}"
    :shrink(factor) => "÷{factor.text().without_trailing_zeros()}"
    :calibrate(gain) => "{gain}%"
  }

  "{@kind().title} {settings}"
}
