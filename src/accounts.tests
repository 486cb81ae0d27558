import keys
import tasks
import server/scenarios { anonymous, wait }
import ./access { Role }
import ./database
import ./office { admin, hire, refusal, with_server, with_token }

with scenarios, Keys, keys.KeyChecks = office.fake_keys()

test "an admin adds an account, and a stranger can't" {
  with_server(() => {
    body = `{"name":"Ann","role":"inspector"}`
    expect admin().post("/accounts", body).int_at("id") == 2
    expect anonymous().post("/accounts", body).status() == 401
    expect admin().post("/accounts", `{"name":" ","role":"inspector"}`).status() == 400
  })
}

test "a token works until it's replaced or revoked" {
  with_server(() => {
    (ann, bo) = (hire("ann", :admin), hire("bo", :admin))
    expect ann.get("/accounts").int_at("items.size") == 3
    expect admin().post("/accounts/2/token", "").status() == 201
    expect ann.get("/accounts").status() == 401

    expect bo.get("/accounts").status() == 200
    expect admin().delete("/accounts/3/token").status() == 204
    expect bo.get("/accounts").status() == 401
    expect admin().post("/accounts/99/token", "").status() == 404
  })
}

test "whichever account it is, its token ends just when the admin is told so" {
  with_server(() => {
    boss = hire("boss", :admin)
    role = each(Role.all)
    (id, holder) = each((1, admin()), (3, hire("ann", role)))
    method = each("POST", "DELETE")

    reply = boss.call(method, "/accounts/{id}/token", "")
    expect holder.get("/entries").status() == if reply.status() < 300 { 401 } else { 200 }
    if reply.status() == 201 {
      expect with_token("heir", reply.text_at("token")).get("/entries").status() == 200
    }
  })
}

test "the first admin's token is a setting, so it can't be revoked or replaced here" {
  with_server(() => {
    ann = hire("ann", :admin)
    expect refusal(ann.delete("/accounts/1/token")) == "409 token_is_a_setting"
    expect refusal(ann.post("/accounts/1/token", "")) == "409 token_is_a_setting"
  })
}

const stored_tokens: Sql = """
  update account set token_hash = sha256('a second token for the first admin');
  insert into account (name, role, token_hash) values ('ann', 'admin', sha256('the token that Ann was given'))
  """

test "a token that the first release stored for the first admin ends, and no other does" {
  database.upgraded_from(:first, [stored_tokens], () => {
    expect with_token("admin", "a second token for the first admin").get("/entries").status() == 401
    expect with_token("ann", "the token that Ann was given").get("/entries").status() == 200
    expect admin().get("/entries").status() == 200
  })
}

test "an admin whose token is revoked can't finish a request for a new one" {
  with_server(() => {
    ann = hire("ann", :admin)
    (renewal, revocation) = tasks.all(
      () => ann.with_slow_body(2s).post("/accounts/2/token", `{}`),
      () => {
        wait(1s)
        admin().delete("/accounts/2/token")
      },
    )

    expect revocation.status() == 204
    expect renewal.status() == 401
  })
}

test "when two admins revoke each other's tokens at once, just one succeeds" {
  with_server(() => {
    admins = [hire("ann", :admin), hire("bo", :admin)]
    statuses = simulate(
      only: [],
      () => tasks.map_index(2, i => admins[i].delete("/accounts/{3 - i}/token").status()),
    )
    expect statuses.sorted() == [204, 401]
  })
}

test "only an admin hands out tokens" {
  with_server(() => {
    expect hire("sam", :supervisor).post("/accounts/1/token", "").status() == 403
  })
}
