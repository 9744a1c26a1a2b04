// Which puzzle is meant. Links and saves have only this, since a level and a number make it again.
import json { Json }
import ./puzzle { Level }

pub type ShiftNumber = Int where 1 <= it <= 9999, "Shifts are numbered from 1 to 9999."

pub data Shift { level: Level, number: ShiftNumber }
pub Shift is Json

// The name that a shift has in a link and in storage, such as "lunch-12".
pub fn Shift.name(self) -> Text { "{@level.name}-{@number}" }

pub fn Shift.from_name(name: Str) -> Shift? {
  (level, some(number)) = name.cut('-') else return none
  Shift { level: try Level.from_name(level), number: try ShiftNumber.of(try number.to_int()) }
}

test "a shift's name reads back" (shift: Shift) { expect Shift.from_name(shift.name()) == shift }

test "other names are refused" {
  for name in [
    "", "lunch", "lunch-", "lunch-0", "lunch--1", "lunch-10000", "brunch-1", "lunch-1-2",
    "lunch-1/2",
  ] {
    expect Shift.from_name(name) is none
  }
}
