// How a file is shown to its owner.
import json { Json }
import time { Date }
import ./file { File, ordinary_pool }
import ./state { State }

pub type Status = offered | uploading | guaranteed | lingering

pub data FileView {
  id: Text,
  name: Text,
  size: Int,
  status: Status,
  guaranteed_through: Date,
  first_unfit_day: Date? = none,  // only where a lifetime is shorter than was asked for
  upload_by: Moment?,
  reservation: Text?,
  sha256: Text?,
  recent_downloads: Int,
}

pub FileView is Json

pub fn FileView.new(state: State, id: Str, file: File, now: Moment) -> FileView {
  today = time.date(now)
  FileView {
    id,
    name: file.name,
    size: file.size,
    status: status_of(file, today),
    guaranteed_through: file.guaranteed_through,
    upload_by: file.deadline(),
    reservation: if file.pool == ordinary_pool { none } else { file.pool },
    sha256: if file.stage is :stored(contents) { contents.sha256 } else { none },
    recent_downloads: state.recent_downloads(id, today),
  }
}

fn status_of(file: File, today: Date) -> Status {
  match file.stage {
    :offered(_) => :offered
    :uploading(_) => :uploading
    :stored(_) => if file.lingers(today) { :lingering } else { :guaranteed }
  }
}
