// What the browser keeps for one shift.
import json { Json }
import ./puzzle
import ./work { Work, work_of }

// Some work, and the work that the shift had inherited from an old save at the time, if any.
pub data Save { work: Work, inherited: Work? = none }
pub Save is Json { inherited as "earlier" }

// A shift that has inherited nothing has just one save. Otherwise there's one for each inherited
// work that it has been played on, with the latest last, since after a crash the page may see a
// stale one for a moment.
pub data Record { saves: List<Save> = [] }
pub Record is Json

// The work to open. That's the latest save, unless there's inherited work. Then it's the save that
// was made over that work, or else that work itself.
pub fn Record.work(self, inherited: Work?) -> Work {
  claim if inherited is some(work) and @saves.all(save => save.inherited != inherited) {
    result == work
  }

  work = inherited else return @saves.last()?.work else Work {}
  @saves.last_where(save => save.inherited == inherited)?.work else work
}

pub fn Record.save(edit self, work: Work, inherited: Work?) {
  claim @work(inherited) == work

  // A move on a stale copy of inherited work costs nothing once the true one is back.
  claim every other: Work { inherited == other or @work(other) == (old self).work(other) }

  @saves.retain(save => save.inherited != inherited)
  @saves.push(Save { work, inherited })
}

test "any work gives an attempt that's saved as it is" (
  record: Record,
  work: Work,
  inherited: Work?,
) {
  breakfast = puzzle.generate(:breakfast, 1)
  played = work.played_on(breakfast)
  var saved = copy record
  saved.save(work_of(played), inherited)
  expect json.decode<Record>(json.encode(saved)).work(inherited).played_on(breakfast) == played
}
