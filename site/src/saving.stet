// What the browser keeps. Each shift has a record of its own, which only a move in that shift
// writes, so no tab can write over another shift from a copy that's out of date.
import storage
import widgets/toasts
import ./rules/progress { Progress, Record, Shift, Work }
import ./rules/puzzle { Level }

live records = storage.records<Record>("dishwashers-rack-shifts")

// The shift that was last open at each level, by the level's name, and the last one of all.
live visits = storage.records<Shift>("dishwashers-rack-visits")
const any_level = "any"

pub live is_loading = @records.is_loading or @visits.is_loading

// Earlier versions of the page save in these, and may still be open in another tab. They must only
// be read: after a crash, a write to `:unsent` would stop what was lost there from coming back.
live first_version = storage.slot("dishwashers-rack", Progress {})
live later_versions = storage.slot("dishwashers-rack", @first_version.value, area: :unsent)

live earlier = {
  var merged = copy @later_versions.value
  merged.take_in(@first_version.value.sheets)
  merged
}

pub fn work(shift: Shift) -> Work { work_named(shift.name()) }

fn work_named(name: Str) -> Work { record_named(name).work(@earlier.work(name)) }

// Moves that were made while the browser refused to read the records. Saving them could replace
// work that the player hasn't seen.
var held_back = Map<Text, Record>()

fn record_named(name: Str) -> Record {
  @records.all.get(name) else @held_back.get(name) else Record {}
}

pub fn save(shift: Shift, work: Work) {
  if @is_loading { panic("a move would replace work that hasn't been read yet") }
  name = shift.name()
  var record = record_named(name)
  record.save(work, @earlier.work(name))
  if not @records.is_unavailable or @records.all.has(name) { return @records.set(name, record) }
  if @held_back.is_empty() {
    toasts.show(
      "This browser won’t open your saved work, so your moves aren’t being saved.",
      kind: :warning,
    )
  }

  @held_back[name] = record
}

live solved = {
  names = Set.of(@records.all.keys() + @held_back.keys() + @earlier.sheets.keys())
  var shifts = List<Shift>()
  for name in names {
    if work_named(name).sheet.is_solved and Shift.from_name(name) is some(shift) {
      shifts.push(shift)
    }
  }

  shifts
}

pub fn solved_count(level: Level) -> Int { @solved.count(shift => shift.level == level) }

pub fn latest(level: Level) -> Shift { @visits.all.get(level.name) else @earlier.latest(level) }

pub fn latest_of_all() -> Shift {
  @visits.all.get(any_level) else @earlier.latest(@earlier.level)
}

pub fn visit(shift: Shift) {
  if latest(shift.level) != shift { @visits.set(shift.level.name, shift) }
  if latest_of_all() != shift { @visits.set(any_level, shift) }
}
