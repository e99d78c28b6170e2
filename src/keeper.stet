// Remembers how much of a sitting's record is saved. Trouble with the file never stops the game.
import ./record { Record }

// Where the record is kept. It's `homeless` if it belongs in the home folder and there isn't one.
pub type Place = file(Path) | practice | homeless

pub type Keeper {
  place: Place,
  pub readonly saved: Record,  // What was read at the start, or else given to the last good save.
  pub readonly is_unsaved: Bool,
}

pub fn Keeper.open(place: Place) -> Keeper {
  blank = Keeper { place, saved: record.blank, is_unsaved: place is :homeless }
  :file(path) = place else return blank
  saved = record.load(path) catch _ { return Keeper { ..blank, is_unsaved: true } }
  Keeper { ..blank, saved }
}

// Tries to save `reached` if there's anything new in it. Call this at each landing and on leaving.
pub fn Keeper.keep(edit self, reached: Record) {
  claim identical(@place, old @place)
  claim before record.save(_, given) { given == reached }
  claim if @place is :file(_) and reached != old @saved {
    record.save called and @is_unsaved != (record.save returned _)
  } else {
    record.save never called and @is_unsaved == old @is_unsaved
  }

  // The keeper stops trying to save a record only once a save of it has worked.
  claim @saved == if record.save returned _ { reached } else { old @saved }

  if reached == @saved { return }
  :file(path) = @place else return
  record.save(path, reached) catch _ {
    @is_unsaved = true
    return
  }

  (@saved, @is_unsaved) = (reached, false)
}
