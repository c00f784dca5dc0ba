// The stored data, and the rules that every change to it has to pass.
import time { Date }
import server/saved_state { Tx }
import server/store
import ./plan { Plan, Pool, Reserved }
import ./units { ByteCount, end_of_time, Name }

pub const admin_role = 1

// Room that's set aside for a flood of uploads, on each day from the first to the last.
pub data Reservation { name: Name, bytes: ByteCount, first_day: Date, last_day: Date }

pub data ReservationIndexes { last_day: store.Index<Date> }

pub ReservationIndexes is store.Indexes<Text, Reservation> {
  fn add_keys(edit self, _id: Text, reservation: Reservation) {
    @last_day.add(reservation.last_day)
  }
}

pub type State {
  pub capacity: Size = 0,
  pub reservations: store.Table<Text, Reservation, store.InMemory, ReservationIndexes> =
    store.Table(),
}

pub State is store.Tables

pub const database = saved_state.Database<State>.new()

// Those that are open or still to come, with their ids.
pub fn State.current_reservations(self, today: Date) -> List<(Text, Reservation)> {
  @reservations.all_by(it => it.last_day).from(today).to_list()
}

// All that's promised for today or later. It says nothing true of earlier days.
pub fn State.plan(self, today: Date) -> Plan {
  pools = @current_reservations(today).map(((id, reservation)) => {
    Reservation { bytes, first_day, last_day, .. } = reservation
    Pool {
      id,
      reserved: Reserved {
        bytes,
        first_day: first_day.day_number(),
        last_day: last_day.day_number(),
      },
    }
  })

  Plan { capacity: @capacity, pools }
}

// The first of these days on which guarantees and reservations exceed capacity.
pub fn State.first_overfull_day(self, from: Date, through: Date) -> Date? {
  day = try @plan(from).first_overfull_day(from.day_number(), through.day_number())
  Date.from_day_number(day)
}

fn State.fits(self, from: Date, through: Date) -> Bool {
  through < from or @first_overfull_day(from, through) is none
}

pub State is saved_state.Stored {
  keeps_members = true

  fn rules(before: State, after: State, edit tx: Tx) {
    State { capacity, reservations } = after  // A new field won't compile until it's listed here.
    today = time.date(tx.now)

    is_room_unchanged = capacity == before.capacity
      and reservations.all_changes(before.reservations, (_, _, _) => false)
    tx.guard_rule("only an administrator manages room", is_room_unchanged or tx.role >= admin_role)

    // A change answers only for the days that it could overfill. A clock that's set back revives
    // guarantees, and that mustn't block every other change.
    capacity_suffices = capacity >= before.capacity or after.fits(today, end_of_time)
    reservations_fit = reservations.all_changes(before.reservations, (_, _, new) => {
      reservation = new else return true
      after.fits(max(today, reservation.first_day), reservation.last_day)
    })

    tx.guard_rule(
      "guarantees and reservations fit on every day",
      capacity_suffices and reservations_fit,
    )
  }
}
