// These tests run the real server beside an empty database, on a simulated network and clock.
import json
import keys { FakeKeys }
import tasks
import server/db { Schema }
import server/scenarios { Reply, TestClient, anonymous, as_user }
import server/test_db

with scenarios

// The test database accepts any client, so its password is empty.
with Keys, KeyChecks = FakeKeys.with_keys([("DATABASE_URL", "".bytes)])

const admin_password: Str = "the admin's password"

fn with_server(scene: fn()) {
  test_db.run(
    main,
    database.Migrations.steps,
    settings: ["ADMIN_NAME=admin", "ADMIN_PASSWORD={admin_password}"],
    scene,
  )
}

fn send_login(password: Str) -> Reply {
  anonymous().post("/login", json.object().put("name", "admin").put("password", password).finish())
}

fn log_in() -> TestClient { as_user("admin").with_login(send_login(admin_password)) }

fn add_product(client: TestClient, code: Str) -> Reply {
  client.post("/products", json.object().put("code", code).finish())
}

test "only the admin adds a product, while logged in" {
  with_server(() => {
    expect send_login("another password").status() == 401
    expect add_product(anonymous(), "CL").status() == 401
    admin = log_in()
    expect add_product(admin, "CL").status() == 201
    expect admin.post("/logout", "").status() == 204
    expect add_product(admin, "NG").status() == 401
  })
}

test "a product's code has one spelling, and is used once" {
  with_server(() => {
    admin = log_in()
    expect add_product(admin, "6E").status() == 201
    expect add_product(admin, "6E").status() == 409
    expect add_product(admin, "X".repeat(32)).status() == 201
    for code in ["", "6e", "C L", "C/L"] { expect add_product(admin, code).status() == 400 }
    expect add_product(admin, "X".repeat(33)).status() == 400
  })
}

// ## Machines and their keys

data Machine { id: Int, client: TestClient }

fn request_key(admin: TestClient, id: Int, password: Str = admin_password) -> Reply {
  admin.post("/machines/{id}/key", json.object().put("password", password).finish())
}

fn with_key(name: Str, reply: Reply) -> TestClient {
  as_user(name).with_header("authorization", "Bearer {reply.text_at("key")}")
}

fn add_machine(admin: TestClient, name: Str) -> Machine {
  id = admin.post("/machines", json.object().put("name", name).finish()).int_at("id")
  Machine { id, client: with_key(name, request_key(admin, id)) }
}

test "a machine's key works until it's replaced or revoked" {
  with_server(() => {
    admin = log_in()
    _ = add_product(admin, "CL")
    (first, other) = (add_machine(admin, "first"), add_machine(admin, "other"))
    expect admin.get("/machines").text_at("items.1.name") == "other"
    expect first.client.get("/products").text_at("items.0.code") == "CL"

    renewed = with_key("renewed", request_key(admin, first.id))
    expect first.client.get("/products").status() == 401
    expect renewed.get("/products").status() == 200

    expect admin.delete("/machines/{first.id}/key").status() == 204
    expect renewed.get("/products").status() == 401
    expect other.client.get("/products").status() == 200
  })
}

test "a key needs a machine and the admin's password" {
  with_server(() => {
    admin = log_in()
    feed = add_machine(admin, "feed")
    expect admin.post("/machines", `{"name":"feed"}`).status() == 409
    expect request_key(admin, feed.id + 9).status() == 404
    expect request_key(admin, feed.id, "another password").status() == 403
    expect feed.client.get("/products").status() == 200
  })
}

test "a machine can't do the admin's work" {
  with_server(() => {
    feed = add_machine(log_in(), "feed")
    expect add_product(feed.client, "CL").status() == 401
    expect feed.client.get("/machines").status() == 401
    expect feed.client.post("/machines", `{"name":"twin"}`).status() == 401
    expect request_key(feed.client, feed.id).status() == 401
    expect feed.client.delete("/machines/{feed.id}/key").status() == 401
  })
}

test "of two keys that are made at once, only one works" {
  with_server(() => {
    admin = log_in()
    feed = add_machine(admin, "feed")
    clients = tasks.map_index(2, index => with_key("key {index}", request_key(admin, feed.id)))
    expect clients.count(client => client.get("/products").status() == 200) == 1
  })
}
