// These tests run the real server beside an empty database, on a simulated network and clock.
import json
import keys { FakeKeys }
import server/db { Schema }
import server/scenarios { Reply, TestClient, anonymous, as_user }
import server/test_db

with scenarios

// The test database accepts any client, so its password is empty.
with Keys, KeyChecks = FakeKeys.with_keys([("DATABASE_URL", "".bytes)])

const admin_password: Str = "the admin's password"

fn with_server(scene: fn()) {
  test_db.run(
    main,
    database.Migrations.steps,
    settings: ["ADMIN_NAME=admin", "ADMIN_PASSWORD={admin_password}"],
    scene,
  )
}

fn send_login(password: Str) -> Reply {
  anonymous().post("/login", json.object().put("name", "admin").put("password", password).finish())
}

fn log_in() -> TestClient { as_user("admin").with_login(send_login(admin_password)) }

fn add_product(client: TestClient, code: Str) -> Reply {
  client.post("/products", json.object().put("code", code).finish())
}

test "only the admin adds a product, while logged in" {
  with_server(() => {
    expect send_login("another password").status() == 401
    expect add_product(anonymous(), "CL").status() == 401
    admin = log_in()
    expect add_product(admin, "CL").status() == 201
    expect admin.post("/logout", "").status() == 204
    expect add_product(admin, "NG").status() == 401
  })
}

test "a product's code has one spelling, and is used once" {
  with_server(() => {
    admin = log_in()
    expect add_product(admin, "6E").status() == 201
    expect add_product(admin, "6E").status() == 409
    expect add_product(admin, "X".repeat(32)).status() == 201
    for code in ["", "6e", "C L", "C/L"] { expect add_product(admin, code).status() == 400 }
    expect add_product(admin, "X".repeat(33)).status() == 400
  })
}
