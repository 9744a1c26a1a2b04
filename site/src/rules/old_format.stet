// The format of versions 1 to 3 of the page, which ../old_saves.stet describes.
import json { Json }
import ./attempt { most_open }
import ./puzzle { Level }
import ./shift { Shift, ShiftNumber }
import ./work { Sheet, Work }

// Every shift in one value.
pub data OldSave {
  // The level that was last open.
  level: Level = :breakfast,
  // The shift that was last open at each level, by the level's name.
  numbers: Map<Text, ShiftNumber> = Map(),
  // By the shift's name. Version 3 added each supposition's, under a name such as "lunch-12/1".
  sheets: Map<Text, Sheet> = Map(),
  // Version 1's sheets, as they were when version 2 or 3 last took them in.
  taken_in: Map<Text, Sheet> = Map(),
}

pub OldSave is Json

pub fn OldSave.latest(self, level: Level) -> Shift {
  Shift { level, number: @numbers.get(level.name) else 1 }
}

pub fn OldSave.work(self, name: Str) -> Work? {
  sheet = try @sheets.get(name)
  var starts = List<Sheet>()
  for number in 1..=most_open { starts.push(@sheets.get("{name}/{number}") else break) }

  Work { sheet, starts }
}

// Takes each sheet that version 1 has changed, and leaves the others alone.
pub fn OldSave.take_in(edit self, version_1: Map<Text, Sheet>) {
  claim @taken_in == version_1 and @level == old @level and @numbers == old @numbers
  claim every name: Text {
    is_new = version_1.has(name) and version_1.get(name) != (old @taken_in).get(name)
    @sheets.get(name) == (if is_new { version_1.get(name) } else { (old @sheets).get(name) })
  }

  for name, sheet in version_1 {
    if @taken_in.get(name) != sheet { @sheets[name] = sheet }
  }

  @taken_in = version_1
}
