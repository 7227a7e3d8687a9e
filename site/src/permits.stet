// Whether the ranch may change just now. Only `ask` can make a Permit, and saving takes one.
import ./behind
import ./under_way

pub check Permit {}

pub type Refusal = under_way | behind

Refusal is Shown {
  fn text(self) -> Text {
    match self {
      :under_way => "Sorting is under way, so nothing can change until it's finished."
      :behind => "This tab has changes that it couldn't save, and another tab has saved since, "
        + "so nothing can change here. A backup will keep what this tab shows. "
        + "Reloading brings the saved records."
    }
  }
}

// This goes by what the browser has now, and not by what the tab has heard.
pub fn ask() -> Permit fails Refusal {
  under_way.read_again()
  if under_way.is_under_way { fail Refusal.under_way }
  behind.read_again()
  if behind.is_behind { fail Refusal.behind }
  behind.note_the_save()
  Permit {}
}
