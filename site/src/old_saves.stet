// What older versions of the page saved. There were three, and each kept every shift in one value,
// an OldSave, under the key below.
//
// - Version 1 wrote it in `:local`.
// - Version 2 wrote it in `:unsent`, which outlasts a crash, and took in version 1's sheets.
// - Version 3 wrote over that same value, and added suppositions to it.
//
// Any of them may still be open in another tab, so for each shift, an older version's work wins
// just if it has changed since a newer one took it in or saved over it. `OldSave.take_in` settles
// that between version 1 and the other two, and `Record.work` between all three and today's page.
// The shifts that were last open come from the newest version that has saved them.
import storage
import ./rules/old_format { OldSave }
import ./rules/puzzle { Level }
import ./rules/shift { Shift }
import ./rules/work { Work }

const storage_key = "dishwashers-rack"

// These must only be read. After a crash, a write to `:unsent` would stop what was lost there from
// coming back.
live version_1 = storage.slot(storage_key, OldSave {})
live versions_2_and_3 = storage.slot(storage_key, @version_1.value, area: :unsent)

live merged = {
  var save = copy @versions_2_and_3.value
  save.take_in(@version_1.value.sheets)
  save
}

// The work that the shift with this name inherits.
pub fn work_named(name: Str) -> Work? { @merged.work(name) }

// This has the suppositions' names as well as the shifts'.
pub fn sheet_names() -> List<Text> { @merged.sheets.keys() }

pub fn latest(level: Level) -> Shift { @merged.latest(level) }

pub fn latest_of_all() -> Shift { @merged.latest(@merged.level) }
