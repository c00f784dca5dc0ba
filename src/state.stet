// The stored data, and the rules that every change to it has to pass.
import time { Date }
import server/saved_state { Tx }
import server/store
import ./units { ByteCount, Name }

pub const admin_role = 1

// Room that's set aside for a flood of uploads, on each day from the first to the last.
pub data Reservation { name: Name, bytes: ByteCount, first_day: Date, last_day: Date }

pub data ReservationIndexes { last_day: store.Index<Date> }

pub ReservationIndexes is store.Indexes<Text, Reservation> {
  fn add_keys(edit self, _id: Text, reservation: Reservation) {
    @last_day.add(reservation.last_day)
  }
}

pub type State {
  pub reservations: store.Table<Text, Reservation, store.InMemory, ReservationIndexes> =
    store.Table(),
}

pub State is store.Tables

pub const database = saved_state.Database<State>.new()

pub State is saved_state.Stored {
  keeps_members = true

  fn rules(before: State, after: State, edit tx: Tx) {
    State { reservations } = after  // A new field won't compile until it's listed here.

    is_room_unchanged = reservations.all_changes(before.reservations, (_, _, _) => false)
    tx.guard_rule("only an administrator manages room", is_room_unchanged or tx.role >= admin_role)
  }
}
