// Everything that the page keeps, as one file.
import json { Json }
import time { Date }
import ./animal { Animal }
import ./group { Group }
import ./herd { Herd }
import ./herd_file { refusal }
import ./ranch { Ranch }

// None of these five has a default, so a file that has lost one is refused. Inside an animal or a
// group, a field that has a default may be missing, as it may in a save. So an animal without
// `treatments` opens as untreated, and a group without `is_sale` as not for sale. The animals are a
// list, so that Herd.of can say what's wrong with them.
data Backup {
  day: Date,
  animals: List<Animal>,
  groups: List<Group>,
  rest_name: Text,
  is_sample: Bool,
}

Backup is Json { is_saved = true }

pub fn write_backup(ranch: Ranch) -> Text {
  Ranch { day, herd, groups, rest_name, is_sample } = ranch
  json.encode(Backup { day, animals: herd.animals.values(), groups, rest_name, is_sample })
}

// This asks no more than a save has to meet, so that whatever the page holds can be opened again.
pub fn read_backup(text: Str) -> Ranch {
  Backup { day, animals, groups, rest_name, is_sample } = json.decode_saved<Backup>(text) catch e {
    why = if e.cause == :not_json { "it's cut short, or is another kind of file" } else { "{e}" }
    fail refusal("This isn't a whole backup: {why}.")
  }

  herd = Herd.of(animals) catch problem { fail refusal("{problem}") }
  Ranch { day, herd, groups, rest_name, is_sample }
}

pub proof fn a_backup_gives_back_everything(ranch: Ranch) {
  claim read_backup(write_backup(ranch)) == ranch
}
