// Starting the server.
import server/db { Schema }
import server/scenarios { anonymous, run_command }
import server/test_db
import ../database
import ../main

with scenarios

test "the server doesn't start without an ADMIN_TOKEN of 16 bytes" {
  setting = each("", "ADMIN_TOKEN={"x".repeat(15)}")
  test_db.run(main.main, database.Migrations.steps, autostart: false, () => {
    ended = run_command(setting)
    expect ended.exit_code == 2 and ended.stderr.contains("ADMIN_TOKEN")
  })
}

test "with one, it starts, and tells anyone that it's serving" {
  test_db.run(
    main.main,
    database.Migrations.steps,
    settings: ["ADMIN_TOKEN={"x".repeat(16)}"],
    () => { expect anonymous().get("/healthz").status() == 200 },
  )
}
