import server/scenarios
import ./scenes { log_in, march, new_member, reserve, with_server }

with scenarios

test "only an administrator reserves room, and only for days to come" {
  with_server(() => {
    boss = log_in("boss")
    expect reserve(boss, 10, 1, 31).text_at("last_day") == march(31)
    expect reserve(new_member("ann"), 10, 25, 31).status() == 403
    expect reserve(boss, 10, 26, 25).status() == 400
    expect reserve(boss, 0, 25, 31).status() == 400

    scenarios.move_clock(24h)
    expect reserve(boss, 10, 1, 31).status() == 400
  })
}
