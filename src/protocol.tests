import ./samples { Sketch }

const times = "2027-03-01T09:00:00Z 2027-03-01T11:00:00.5+01:00"

test "an alert is read field by field" {
  parsed = parse_alert("a-1 2 30 Flood {times} 0,0 -5,0 0,7\r\n")
  expect parsed.id == "a-1" and parsed.revision == 2 and parsed.priority == 30
  expect parsed.hazard == "flood"
  expect time.format(parsed.issued) == "2027-03-01T09:00:00.000Z"
  expect parsed.expires - parsed.issued == 1h + 500ms
  expect parsed.area.corners.map(corner => (corner.x, corner.y)) == [(0, 0), (-5, 0), (0, 7)]
}

test "a bad alert is refused with the name of the field" {
  area = "0,0 5,0 0,5"
  expect parse_alert("a 1 1 flood") fails :fields
  expect parse_alert("{"a".repeat(129)} 1 1 flood {times} {area}") fails :id
  expect parse_alert("a -1 1 flood {times} {area}") fails :revision
  expect parse_alert("a 9223372036854775808 1 flood {times} {area}") fails :revision
  expect parse_alert("a 1 high flood {times} {area}") fails :priority
  expect parse_alert("a 1 1 flöod {times} {area}") fails :hazard
  expect parse_alert("a 1 1 flood now 2027-03-01T09:00:00Z {area}") fails :issued
  expect parse_alert("a 1 1 flood 2027-03-01T09:00:00Z 2027-02-30T09:00:00Z {area}") fails :expires

  corners = each("", "0,0 5,0", "0,0 5,0 0", "0,0 5,0 0,1.5", "0,0 5,0 0,2147483648")
  expect parse_alert("a 1 1 flood {times} {corners}") fails :polygon
}

test "an alert that's written reads back the same" (sketch: Sketch) {
  expect parse_alert(alert_text(sketch.alert())) == sketch.alert()
}

// From the start of the year 0 to the end of 9999.
type Micros = Int where -62_167_219_200_000_000 <= it < 253_402_300_800_000_000

fn moment_of(micros: Micros) -> Moment {
  Moment.checked_from_micros(micros) else panic("it's in range")
}

test "any numbers, times and corners read back exactly" (
  revision: Revision,
  priority: Priority,
  issued: Micros,
  expires: Micros,
  corners: [Point; 3],
) {
  area = Polygon.of(corners) else return
  sent = Alert {
    id: "a",
    revision,
    priority,
    hazard: "flood",
    issued: moment_of(issued),
    expires: moment_of(expires),
    area,
  }

  expect parse_alert(alert_text(sent)) == sent
}
