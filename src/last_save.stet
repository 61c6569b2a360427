// What was last saved, or else what the toy started with.
import ./car { Car }
import ./drive { Drive }
import ./drive_file { DriveFile }
import ./notice { Notice }
import ./roadside { Roadside }
import ./scene { Scene }
import ./work { Work }

pub type LastSave {
  pub readonly number: Int = 0,     // how many saves have worked
  pub readonly work: Frozen<Work>,  // frozen, since the App is copied at every tick
  pub readonly file: DriveFile?,
}

pub fn LastSave.at_start(take work: Work, take file: DriveFile?) -> LastSave {
  LastSave { work: Frozen.of(work), file }
}

// Saves the car and the work, and becomes the record of that. Returns what to tell the user.
pub fn LastSave.save(edit self, car: Car, work: Work) -> Notice {
  (file, news) = drive_file.save(@file, Drive.of(car, work)) catch e {
    return :refusal("Can't save: {e.unquoted().trim_prefix("./")}.")
  }

  self = LastSave { number: @number + 1, work: Frozen.of(work), file }
  :news(news)
}

// Whether these fences would be lost by quitting.
pub fn LastSave.lacks(self, fences: Roadside) -> Bool {
  fences != @work.roadside and not Scene.all.any(scene => scene.roadside() == fences)
}

// Whether these fences can be had again, from the file or with a scene's key.
pub spec fn is_kept(roadside: Roadside, last_save: LastSave) -> Bool {
  roadside == last_save.work.roadside or any scene: Scene { roadside == scene.roadside() }
}
