// A temporary file host that guarantees each upload a lifetime. NOTES.md lists its rules.
import cores
import settings
import system
import server/attachments
import server/auth
import server/config
import server/http
import server/members
import server/saved_state
import ./accounts
import ./downloads
import ./extensions
import ./holders
import ./lingering
import ./offers
import ./owners
import ./room
import ./state { admin_role, database, State }
import ./uploads

// A file goes only when it's deleted, its offer lapses or its room is needed.
claim never uses State.remove_file except [
  owners.delete,
  offers.withdraw_offer,
  lingering.make_room,
]

// Room is needed only for an upload or a lower capacity.
claim never uses lingering.make_room except [uploads.try_to_begin, room.try_capacity]

const store_options = saved_state.Options {
  // A transfer ends with its session, and a script may log in for each file.
  members: members.Options { max_sessions_per_member: 1_000 },

  // Capacity is the only limit on a member's bytes, and on how many of their files may linger.
  files: attachments.Options {
    max_bytes_per_owner: system.no_limit,
    max_files_per_owner: system.no_limit,
  },
}

fn add_routes(edit router: http.Router<Text>) {
  accounts.add_routes(edit router)
  room.add_routes(edit router)
  holders.add_routes(edit router)
  offers.add_routes(edit router)
  extensions.add_routes(edit router)
  uploads.add_routes(edit router)
  downloads.add_routes(edit router)
  owners.add_routes(edit router)
  router.health("/healthz", () => true)
}

fn sign_in(request: http.SignInRequest) -> auth.SignIn<Text> {
  members.identify_caller(request, database.members())
}

pub fn main() {
  system.private_file_modes()  // so that this machine's other users can't read what it saves
  host = settings.host("HOST") else "127.0.0.1"
  port = settings.port("PORT") else 8080

  // Planning and ranking look at everyone's files, so they may need more than the usual CPU time.
  http_config = http.Config { max_body: 65_536, cpu: 1s, staff_role: admin_role }

  // Check the settings first, since opening the data may upgrade it, and that can't be undone.
  http_config.validate(host)
  with saved_state.Store = database.open(store_options) {
    members.add_admin_from_env("ADMIN_NAME", "ADMIN_PASSWORD", database, role: admin_role)
    cores.each(config.core_count(port), _ => {
      http.serve(
        host,
        port,
        http_config,
        sign_in,
        http.coded_errors,
        add_routes,
        store: database.upkeep(),
      )
    })
  }
}
