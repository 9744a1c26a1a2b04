// What the browser keeps. Each shift has a record of its own, which only a move in that shift
// writes, so no tab can write over another shift from a copy that's out of date.
//
// A shift may also inherit work from old_saves.stet. In a browser that has only ever had today's
// page, that has no work, and gives each level's first shift as its latest.
import storage
import widgets/toasts
import ./old_saves
import ./rules/puzzle { Level }
import ./rules/record { Record }
import ./rules/shift { Shift }
import ./rules/work { Work }

// By the shift's name.
live records = storage.records<Record>("dishwashers-rack-shifts")

// The shift that was last open at each level, by the level's name, and the last one of all.
live visits = storage.records<Shift>("dishwashers-rack-visits")
const any_level = "any"

pub live is_loading = @records.is_loading or @visits.is_loading

pub fn work(shift: Shift) -> Work { work_named(shift.name()) }

fn work_named(name: Str) -> Work { record_named(name).work(old_saves.work_named(name)) }

fn record_named(name: Str) -> Record {
  @records.all.get(name) else @held_back.get(name) else Record {}
}

pub fn save(shift: Shift, work: Work) {
  if @is_loading { panic("a move would replace work that hasn't been read yet") }
  name = shift.name()
  var record = record_named(name)
  record.save(work, old_saves.work_named(name))
  if is_unread(name) { return hold_back(name, record) }
  @records.set(name, record)
}

// Whether the browser refused to read this shift's record. Saving could then replace work that the
// player hasn't seen.
fn is_unread(name: Str) -> Bool { @records.is_unavailable and not @records.all.has(name) }

// The moves in such shifts, which last as long as the tab does.
var held_back = Map<Text, Record>()

fn hold_back(name: Str, take record: Record) {
  if @held_back.is_empty() {
    toasts.show(
      "This browser won’t open your saved work, so your moves aren’t being saved.",
      kind: :warning,
    )
  }

  @held_back[name] = record
}

live solved = {
  names = Set.of(@records.all.keys() + @held_back.keys() + old_saves.sheet_names())
  var shifts = List<Shift>()
  for name in names {
    if work_named(name).sheet.is_solved and Shift.from_name(name) is some(shift) {
      shifts.push(shift)
    }
  }

  shifts
}

pub fn solved_count(level: Level) -> Int { @solved.count(shift => shift.level == level) }

pub fn latest(level: Level) -> Shift { @visits.all.get(level.name) else old_saves.latest(level) }

pub fn latest_of_all() -> Shift { @visits.all.get(any_level) else old_saves.latest_of_all() }

pub fn visit(shift: Shift) {
  if latest(shift.level) != shift { @visits.set(shift.level.name, shift) }
  if latest_of_all() != shift { @visits.set(any_level, shift) }
}
