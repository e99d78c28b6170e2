// Saves a sitting's record whenever it grows. Trouble with the file never stops the game.
import ./record { Record }

// Where the record is kept. It's `homeless` if it belongs in the home folder and there isn't one.
pub type Place = file(Path) | practice | homeless

pub type Keeper {
  pub readonly latest: Record,  // What was read at the start, or else last given to be saved.
  pub readonly is_unsaved: Bool,
}

pub fn Keeper.open(place: Place) -> Keeper {
  :file(path) = place else return Keeper { latest: record.blank, is_unsaved: place is :homeless }
  latest = record.load(path) catch _ { return Keeper { latest: record.blank, is_unsaved: true } }
  Keeper { latest, is_unsaved: false }
}

// Call this in every pass of the view. A save that fails isn't tried again until the record grows.
pub fn Keeper.keep(edit self, place: Place, reached: Record) {
  claim before record.save(_, saved) { saved == reached }
  claim if place is :file(_) and reached != old @latest {
    record.save called
  } else {
    record.save never called
  }

  // The keeper stops trying to save a record only once a save of it has worked.
  claim if place is :file(_) and @latest != old @latest { record.save returned _ }

  if reached == @latest { return }
  @latest = reached
  :file(path) = place else return
  @is_unsaved = false
  record.save(path, reached) catch _ { @is_unsaved = true }
}
