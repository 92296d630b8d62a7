import ./samples { sample }

fn is_drill_id(id: Str) -> Bool { sample("{id} 1 1 flood").is_drill() }

test "a drill's ID begins with drill and a colon, in any case" {
  expect is_drill_id(each("drill:a", "DRILL:a", "dRiLl:drill", "drill:", "drill::"))
  expect not is_drill_id(each("d", "drill", "drill;", "drillZ", "drills:c", "x-drill:d", ":drill:"))
}
