// The settings that the engineer types in, and how they become a change.
import ./change { Change, Refused }
import ./outline { Item }
import ./recipe { LimitMb, Name, Position, Source, max_limit_mb, max_pixel_bytes, max_scenes }
import ./step { Factor, Hundredths, Kind, Step, Window, max_factor, max_gain, max_radius, max_side }

pub table Field | title: Str {
  left          | "Left"
  top           | "Top"
  width         | "Width"
  height        | "Height"
  radius        | "Radius"
  factor        | "Factor"
  gain          | "Gain (%)"
  pixel_bytes   | "Bytes per pixel"
  scenes        | "Scenes per night"
  product_name  | "Name"
  limit         | "Limit"
}

// If nothing is typed, the field keeps the value that it started with.
pub data Entry { field: Field, initial: Text, typed: Text = "" }

type Subject = source | step(Kind) | new_step(Position, Kind) | product | new_product | limit

pub type Form { subject: Subject, pub entries: List<Entry> }

pub fn Form.to_edit(item: Item, source: Source) -> Form {
  match item {
    :source => Form {
      subject: :source,
      entries: [
        entry(:width, source.width),
        entry(:height, source.height),
        entry(:pixel_bytes, source.bytes_per_pixel),
        entry(:scenes, source.scenes),
      ],
    }
    :step(step) => Form { subject: :step(step.kind()), entries: entries_of(step) }
    :product(name) => Form {
      subject: :product,
      entries: [Entry { field: :product_name, initial: name }],
    }
  }
}

pub fn Form.to_add_step(position: Position, kind: Kind, source: Source) -> Form {
  suggestion: Step = match kind {
    :crop => :crop(Window {
      x: source.width / 4,
      y: source.height / 4,
      width: source.width.ceil_div(2),
      height: source.height.ceil_div(2),
    })
    :smooth => :smooth(2)
    :sharpen => :sharpen(1)
    :shrink => :shrink(2)
    :calibrate => :calibrate(100)
  }

  Form { subject: :new_step(position, kind), entries: entries_of(suggestion) }
}

pub fn Form.to_add_product(take suggestion: Text) -> Form {
  Form { subject: :new_product, entries: [Entry { field: :product_name, initial: suggestion }] }
}

pub fn Form.to_set_limit(limit: LimitMb) -> Form {
  Form { subject: :limit, entries: [entry(:limit, limit)] }
}

fn entry(field: Field, initial: Int) -> Entry { Entry { field, initial: "{initial}" } }

fn entries_of(step: Step) -> List<Entry> {
  match step {
    :crop(window) => [
      entry(:left, window.x),
      entry(:top, window.y),
      entry(:width, window.width),
      entry(:height, window.height),
    ]
    :smooth(radius) | :sharpen(radius) => [entry(:radius, radius)]
    :shrink(factor) => [Entry { field: :factor, initial: factor.text().without_trailing_zeros() }]
    :calibrate(gain) => [entry(:gain, gain)]
  }
}

pub fn Form.title(self) -> Text {
  match @subject {
    :source => "The night's scenes"
    :step(:crop) | :new_step(_, :crop) => "Crop, in the scene's own pixels"
    :step(kind) | :new_step(_, kind) => kind.title
    :product => "Product"
    :new_product => "New product"
    :limit => "Storage limit in MB, or 0 for none"
  }
}

// Fails if a value isn't one that its field allows.
pub fn Form.change(self) -> Change {
  match @subject {
    :source => :set_source(Source {
      width: @number(:width, 1, max_side),
      height: @number(:height, 1, max_side),
      bytes_per_pixel: @number(:pixel_bytes, 1, max_pixel_bytes),
      scenes: @number(:scenes, 1, max_scenes),
    })
    :step(kind) => :set_step(@step(kind))
    :new_step(position, kind) => :add_step(position, @step(kind))
    :product => :rename_product(@name())
    :new_product => :add_product(@name())
    :limit => :set_limit(@number(:limit, 0, max_limit_mb))
  }
}

fn Form.step(self, kind: Kind) -> Step {
  match kind {
    :crop => :crop(Window {
      x: @number(:left, 0, max_side - 1),
      y: @number(:top, 0, max_side - 1),
      width: @number(:width, 1, max_side),
      height: @number(:height, 1, max_side),
    })
    :smooth => :smooth(@number(:radius, 1, max_radius))
    :sharpen => :sharpen(@number(:radius, 1, max_radius))
    :shrink => :shrink(@factor())
    :calibrate => :calibrate(@number(:gain, 1, max_gain))
  }
}

fn Form.value(self, field: Field) -> Str {
  found = @entries.first_where(each_entry => each_entry.field == field)
    else panic("a form has its subject's fields")
  if found.typed.is_blank() { found.initial } else { found.typed.trim() }
}

fn Form.number(self, field: Field, low: Int, high: Int) -> Int {
  if @value(field).to_int() is some(number) and low <= number <= high { return number }
  fail Refused { reason: "{field.title} must be a whole number from {low} to {high}" }
}

fn Form.factor(self) -> Factor {
  if Hundredths.read(@value(:factor)) is some(number) and Factor.of(number) is some(factor) {
    return factor
  }

  fail Refused { reason: "Factor must be from 1 to {max_factor}, with at most two decimals" }
}

fn Form.name(self) -> Name { @value(:product_name) }
