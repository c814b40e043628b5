// Logging in, adding products, and replacing the admin.
import json
import server/scenarios { anonymous, as_user }
import ../main { with_server }
import ./calls { Replica, add_machine, add_product, admin_password, log_in, march, send_login }
import ./stage { start_second_copy, with_feed }

with main

const second_password: Str = "the second admin's password"

fn restart_as(name: Str, password: Str) {
  scenarios.start(["ADMIN_NAME={name}", "ADMIN_PASSWORD={password}"])
}

test "only the admin adds a product, while logged in" {
  with_server(() => {
    expect send_login("another password").status() == 401
    expect add_product(anonymous(), "CL").status() == 401
    admin = log_in()
    expect add_product(admin, "CL").status() == 201
    expect admin.post("/logout", "").status() == 204
    expect add_product(admin, "NG").status() == 401
  })
}

test "a product's code has one spelling, and is used once" {
  with_server(() => {
    admin = log_in()
    expect add_product(admin, "6E").status() == 201
    expect add_product(admin, "6E").status() == 409
    expect add_product(admin, "X".repeat(32)).status() == 201
    for code in ["", "6e", "C L", "C/L"] { expect add_product(admin, code).status() == 400 }
    expect add_product(admin, "X".repeat(33)).status() == 400
  })
}

test "a new password ends the admin's sessions, and not the machines' keys" {
  with_server(() => {
    admin = log_in()
    feed = add_machine(admin, "feed")
    body = json.object()
      .put("old_password", admin_password)
      .put("new_password", "a fresh password")
      .finish()
    expect feed.client.post("/password", body).status() == 401
    expect log_in().post("/password", body).status() == 200
    expect admin.get("/machines").status() == 401 and feed.client.get("/products").status() == 200
    expect send_login(admin_password).status() == 401
    expect send_login("a fresh password").status() == 200
  })
}

test "a new admin shuts out the old one, and takes over the machines' keys" {
  with_feed((admin, feed) => {
    spare = add_machine(admin, "spare")
    restart_as("second", second_password)
    expect add_product(admin, "NG").status() == 401
    expect admin.get("/products/CL/book").status() == 401
    (right, wrong) = (send_login(admin_password), send_login("another password", "second"))
    expect right.status() == 401 and right.body == wrong.body
    expect feed.send(march, "bid", 100, 1).status() == 201

    second = as_user("second").with_login(send_login(second_password, "second"))
    renewed = feed.with_new_key(second, second_password)
    expect feed.send(march, "bid", 100, 1).status() == 401
    expect renewed.send(march, "bid", 100, 1).status() == 201
    expect second.delete("/machines/{spare.id}/key").status() == 204
    expect spare.client.get("/products").status() == 401
  })
}

test "an empty ADMIN_NAME admits every admin, and an earlier one admits its admin's old password" {
  with_server(() => {
    restart_as("second", second_password)
    restart_as("", "")
    expect send_login(admin_password).status() == 200
    second = as_user("second").with_login(send_login(second_password, "second"))
    expect second.get("/machines").status() == 200

    restart_as("admin", "a third password")
    expect log_in().get("/machines").status() == 200
    expect send_login("a third password").status() == 401
    expect send_login(second_password, "second").status() == 401
    expect second.get("/machines").status() == 401
  })
}

// The last name has no account, since its password is too short to make one.
test "on every route, an admin whom the copy doesn't name is treated as a stranger" {
  (name, password) = each(("second", second_password), ("SECOND", second_password), ("third", "x"))
  with_feed((former, _) => {
    restart_as(name, password)
    body = json.object().put("password", admin_password).finish()
    for (method, pattern) in scenarios.served_routes() {
      path = pattern.replace(":product", "CL").replace(":machine", "1").replace(":id", "1")
      status = former.call(method, path, if method == "GET" { "" } else { body }).status()
      expect status == 401 or pattern is "/login" | "/healthz"
    }

    for spelling in ["admin", "ADMIN", " admin", "admin ", "admin\u{0}"] {
      (right, wrong) = (send_login(admin_password, spelling), send_login("not this one", spelling))
      expect right.status() >= 400 and (right.status(), right.body) == (wrong.status(), wrong.body)
    }

    expect send_login(password, name.lower_ascii()).status()
      == if name == "third" { 401 } else { 200 }
  })
}

test "each copy goes by its own ADMIN_NAME" {
  with_server(() => {
    admin = log_in()
    start_second_copy("ADMIN_NAME=second ADMIN_PASSWORD='not the same one'")
    expect admin.get("/machines").status() == 200
    expect admin.with_port(Replica.second.port).get("/machines").status() == 401
  })
}
