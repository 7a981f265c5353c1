# Writes period.json and awards.json for a made-up hospital.
# Its variables are staff, shifts, units, volunteers (the most for one shift) and days (up to 330).
function moment(hour, day) {
  day = int(hour / 24)
  return sprintf("\"2027-%02d-%02dT%02d:00:00Z\"", 1 + int(day / 28), 1 + day % 28, hour % 24)
}

# Each day has three slots. The last ends at 23:00, so that no span crosses the end of a month.
function span(slot, start) {
  start = int(slot / 3) * 24 + 2 + (slot % 3) * 7
  return "\"start\":" moment(start) ",\"end\":" moment(start + 7)
}

function below(n) { return int(rand() * n) }
function member(unit) { return "\"p" (unit + units * below(int(staff / units))) "\"" }
function comma(n) { return n ? "," : "" }
function put(text) { printf "%s", text > "period.json" }
function put_award(text) { printf "%s", text > "awards.json" }

BEGIN {
  srand(1)
  put("{\"agreement\":{\"rest\":{\"min_rest_minutes\":480,\"max_stretch_minutes\":720},")
  put("\"charges\":{\"worked_percent\":100,\"refused_percent\":50,\"compelled_percent\":100},")
  put("\"remedy\":{\"pay_percent\":150}},\"staff\":[")
  for (p = 0; p < staff; p++) {
    put(comma(p) "{\"name\":\"p" p "\",\"qualifications\":[\"u" (p % units) "\"],")
    put("\"opening_minutes\":" below(2000) ",\"hourly_rate\":40,\"roster\":[")
    duties = 0
    for (d = 0; d < days; d++) if (below(2)) {
      slot = d * 3 + p % 3
      put(comma(duties++) "{" span(slot) "}")
      rostered["\"p" p "\"", slot] = 1
    }
    put("]}")
  }

  put("],\"rotation\":[")
  for (p = 0; p < staff; p++) put(comma(p) "\"p" p "\"")

  put("],\"shifts\":[")
  put_award("[")
  for (s = 0; s < shifts; s++) {
    unit = below(units)
    slot = below(days * 3)
    put(comma(s) "{\"name\":\"s" s "\"," span(slot))
    put(",\"requires\":[\"u" unit "\"],\"volunteers\":[")
    count = below(volunteers + 1)
    for (v = 0; v < count; v++) put(comma(v) (last = member(unit)))
    put("],\"refusals\":[" (count && below(2) ? last : "") "]}")

    # A closing refuses an award to someone who is rostered for just those hours.
    worker = member(unit)
    if ((worker, slot) in rostered) worker = "null"
    put_award(comma(s) "{\"shift\":\"s" s "\",\"person\":" worker "}")
  }

  put("]}")
  put_award("]")
}
