// A wall's measurements as they're typed, before they've been checked.
import ./fit { Cut }
import ./site { Measurements }

pub table Field | title: Str    | unit: Str | low: Int | high: Int {
  width         | "Width"       | "mm"      | 100      | 20_000
  height        | "Height"      | "mm"      | 100      | 20_000
  tile_side     | "Tile's side" | "mm"      | 50       | 600
  joint         | "Joint"       | "mm"      | 0        | 20
  spares        | "Spares"      | "%"       | 0        | 50
}

pub fn Field.range(self) -> Text { "{@low} to {@high} {@unit}" }

// `typed` is in Field's order.
pub data Form { typed: [Text; 5], cut_across: Cut, cut_down: Cut }

pub data Refused { field: Field }

pub fn Form.of(present: Measurements) -> Form {
  Measurements { width, height, tile_side, joint, spare_percent, .. } = present
  Form {
    typed: ["{width}", "{height}", "{tile_side}", "{joint}", "{spare_percent}"],
    cut_across: present.cut_across,
    cut_down: present.cut_down,
  }
}

fn Form.number(self, field: Field) -> Int {
  number = @typed[Int(field)].trim().to_int() else fail Refused { field }
  if number < field.low or number > field.high { fail Refused { field } }
  number
}

pub fn Form.measurements(self) -> Measurements {
  // No field's range is wider than its measurement's.
  claim never panics

  Measurements {
    width: @number(:width),
    height: @number(:height),
    tile_side: @number(:tile_side),
    joint: @number(:joint),
    spare_percent: @number(:spares),
    cut_across: @cut_across,
    cut_down: @cut_down,
  }
}

test "a form that's left as it is gives the present measurements" (present: Measurements) {
  expect Form.of(present).measurements() == present
}

test "each field takes both ends of its range, and nothing past them" {
  (field, low, high): (Field, Int, Int) = each(
    (:width, 100, 20_000),
    (:height, 100, 20_000),
    (:tile_side, 50, 600),
    (:joint, 0, 20),
    (:spares, 0, 50),
  )
  var form = Form.of(site.usual)
  for number in [low, high] {
    form.typed[Int(field)] = " {number} "
    expect Form.of(form.measurements()).typed[Int(field)] == "{number}"
  }

  form.typed[Int(field)] = each("{low - 1}", "{high + 1}", "{low}.0", "", "9".repeat(30))
  expect form.measurements() fails Refused { field: refused } and refused == field
}
