// The record of a finished journey: lateness, missed doors and spilled tea.
import ./journey { Call, Journey }
import ./route { Station, Terrain }

pub data Marks { seconds_late: Int, missed_doors: Int, spoons_spilled: Int }

spec fn is_faultless(calls: [Call]) -> Bool {
  every call in calls { call.is_faultless() }
}

fn totals(calls: [Call]) -> Marks {
  claim result.seconds_late == calls.sum(call => call.whole_seconds_over())
  claim result.missed_doors == calls.sum(call => call.missed_doors())
  claim result.spoons_spilled == calls.sum(call => call.spilled)
  claim result.seconds_late >= 0 and result.missed_doors >= 0 and result.spoons_spilled >= 0
  claim (result == Marks { seconds_late: 0, missed_doors: 0, spoons_spilled: 0 })
    == is_faultless(calls)

  Marks {
    seconds_late: calls.sum(call => call.seconds_late()),
    missed_doors: calls.sum(call => call.missed_doors()),
    spoons_spilled: calls.sum(call => call.spilled),
  }
}

// A missed door costs more than the time that skipping the stop would save.
fn Marks.demerits(self) -> Int { @seconds_late + 30 * @missed_doors + @spoons_spilled }

table verdict(demerits: Int) -> Str {
  0        => "Flawless. The stationmaster has had to sit down."
  1..=20   => "A credit to the branch line."
  21..=60  => "Respectable, though there has been some tutting."
  61..=150 => "Letters will be written to the parish newsletter."
  else     => "The passengers are asking about the bus."
}

fn row(name: Str, late: Str, missed: Str, spilled: Str) -> Text {
  name.pad_end(17) + late.pad_start(9) + missed.pad_start(15) + spilled.pad_start(14)
}

fn Marks.as_row(self, name: Str) -> Text {
  late = if @seconds_late == 0 { "on time" } else { "{@seconds_late} s" }
  row(name, late, "{@missed_doors}", @spoons_spilled.with_noun("spoon", "spoons"))
}

fn marked_name(station: Station, terrain: Terrain) -> Text {
  if terrain is :hills { "{station.name} {station.slope.mark}" } else { station.name }
}

pub fn lines(run: Journey) -> List<Text> {
  // The verdict is "Flawless" just when nothing was late, spilled or missed.
  claim result[result.size - 1].starts_with("Flawless") == is_faultless(run.calls)

  heading = row("Station", "Lateness", "Missed doors", "Spilled tea")
  rule = "─".repeat(heading.size)
  total = totals(run.calls)

  var rows: List<Text> = [heading, rule]
  for index, call in run.calls {
    rows.push(totals(run.calls[index..=index]).as_row(marked_name(call.station, run.terrain)))
  }

  rows.append([rule, total.as_row("In all"), ""])
  rows.push("Demerits: {total.demerits()}")
  rows.push(verdict(total.demerits()))
  rows
}
