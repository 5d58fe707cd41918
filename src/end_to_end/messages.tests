// The output that several subjects expect.
import server/scenarios { CommandResult }
import ./sites { added_file, garbled_file, numbered }

pub const held_back_line = "standby: a missing system holds back a newer export\n"

pub fn stored_table(day: Int) -> Text {
  """
    Stored set:
      SYSTEM    EXPORT     SEQUENCE  EXPORTED AT
      branch    010{day}-0200         {day}  2025-01-0{day} 02:00 +0000
      staffing  010{day}-0300        {day}0  2025-01-0{day} 03:00 +0000

    """
}

pub const five_days_damage = """
  standby: set-000005 is damaged: "{garbled_file}" doesn't match its checksum
  standby: set-000003 is damaged: "{added_file}" was added to the set

  """

pub fn removals(numbers: [Int], verb: Str = "was", reasons: Str = "") -> CommandResult {
  lines = numbers.map(number => "{numbered(number)} {verb} removed.\n")
  CommandResult { stdout: lines.join(""), stderr: reasons }
}

pub fn damage_line(number: Int, reason: Str) -> Text {
  "standby: {numbered(number)} is damaged: {reason}\n"
}

pub fn not_folder_line(number: Int) -> Text {
  damage_line(number, "\"site/{numbered(number)}\": it isn't a folder")
}

pub fn reasons_at_top() -> Text {
  not_folder_line(4) + damage_line(5, "\"site/set-000005/set.json\": no such file or folder")
}

pub fn denial_line(number: Int, path: Str) -> Text {
  "standby: {numbered(number)} stays, because it couldn't be checked: \"{path}\": access is denied\n"
}

pub const unchecked_line = "standby: not every set could be checked\n"
