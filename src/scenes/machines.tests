// Machines and their keys, and the lists of machines and of products.
import json
import tasks
import server/scenarios { Reply }
import ../main { with_server }
import ./calls { Machine, add_machine, add_product, log_in, machine_with_key, request_key }

with main

fn has_working_key(machine: Machine) -> Bool { machine.client.get("/products").status() == 200 }

// Returns a field of each item in the page.
fn column(page: Reply, field: Str) -> List<Text> {
  List.filled_by(page.int_at("items.size"), at => page.text_at("items.{at}.{field}"))
}

test "a machine's key works until it's replaced or revoked" {
  with_server(() => {
    admin = log_in()
    _ = add_product(admin, "CL")
    (first, other) = (add_machine(admin, "first"), add_machine(admin, "other"))
    expect admin.get("/machines").text_at("items.1.name") == "other"
    expect first.client.get("/products").text_at("items.0.code") == "CL"

    renewed = first.with_new_key(admin)
    expect first.client.get("/products").status() == 401
    expect renewed.client.get("/products").status() == 200

    expect admin.delete("/machines/{first.id}/key").status() == 204
    expect renewed.client.get("/products").status() == 401
    expect other.client.get("/products").status() == 200
  })
}

test "a key needs a machine and the admin's password" {
  with_server(() => {
    admin = log_in()
    feed = add_machine(admin, "feed")
    expect admin.post("/machines", `{"name":"feed"}`).status() == 409
    expect request_key(admin, feed.id + 9).status() == 404
    expect request_key(admin, feed.id, "another password").status() == 403
    expect feed.client.get("/products").status() == 200
  })
}

test "a machine's name has 1 to 100 characters" {
  with_server(() => {
    admin = log_in()
    for (size, status) in [(0, 400), (1, 201), (100, 201), (101, 400)] {
      body = json.object().put("name", "é".repeat(size)).finish()
      expect admin.post("/machines", body).status() == status
    }
  })
}

test "a machine can't do the admin's work" {
  with_server(() => {
    feed = add_machine(log_in(), "feed")
    expect add_product(feed.client, "CL").status() == 401
    expect feed.client.get("/machines").status() == 401
    expect feed.client.post("/machines", `{"name":"twin"}`).status() == 401
    expect request_key(feed.client, feed.id).status() == 401
    expect feed.client.delete("/machines/{feed.id}/key").status() == 401
  })
}

test "of two keys that are made at once, only one works" {
  with_server(() => {
    admin = log_in()
    feed = add_machine(admin, "feed")
    renewed = tasks.map_index(2, _ => feed.with_new_key(admin))
    expect renewed.count(has_working_key) == 1
  })
}

test "however new keys race with a revocation, the old key ends and just one works" {
  set_time_limit(2m)
  with_server(() => {
    admin = log_in()
    feed = add_machine(admin, "feed")
    made = simulate(only: [], () => tasks.map_index(2, index => {
      if index == 1 {
        expect admin.delete("/machines/{feed.id}/key").status() == 204
      }

      reply = request_key(admin, feed.id)
      expect reply.status() == 201 or (index == 0 and reply.text_at("code") == "key_revoked")
      reply
    }))

    accepted = made.filter(reply => reply.status() == 201)
    expect accepted.count(reply => has_working_key(machine_with_key(feed.id, "new", reply))) == 1
    expect feed.client.get("/products").status() == 401
  })
}

test "of two first keys that are made at once, only one works" {
  with_server(() => {
    admin = log_in()
    id = admin.post("/machines", `{"name":"feed"}`).int_at("id")
    keyed = tasks.map_index(2, index => machine_with_key(id, "key {index}", request_key(admin, id)))
    expect keyed.count(has_working_key) == 1
  })
}

test "products come 100 to a page by their codes, and machines in the order that they were added" {
  with_server(() => {
    admin = log_in()
    codes = List.filled_by(101, n => "P{n.zero_pad(3)}")
    names = codes.reversed()
    for code in names { expect add_product(admin, code).status() == 201 }
    for name in names {
      expect admin.post("/machines", json.object().put("name", name).finish()).status() == 201
    }

    for (path, field, all) in [("/products", "code", codes), ("/machines", "name", names)] {
      first = admin.get(path)
      expect column(first, field) == all[..100]
      last = admin.get("{path}?after={first.text_at("next")}")
      expect column(last, field) == all[100..] and not last.body.contains(`"next"`)
    }
  })
}
