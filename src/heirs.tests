import keys { KeyChecks }
import server/scenarios
import ./scenes { add_account, open_estate, with_server }

with scenarios, Keys, KeyChecks = scenes.fake_keys()

test "only the executor enters heirs and changes their shares" {
  with_server(() => {
    estate = open_estate()
    (heirs, ann) = ("{estate.path}/heirs", estate.add_heir("ann", 1))
    body = `{"name":"Ann Lee","share":3}`
    for client in [estate.clerk, ann.client] {
      expect client.post(heirs, body).status() == 403
      expect client.put("{heirs}/{ann.id}", body).status() == 403
    }

    expect estate.executor.put("{heirs}/{ann.id}", `{"name":"Ann","share":-1}`).status() == 400
    expect estate.executor.put("{heirs}/{ann.id}", body).status() == 204
    expect estate.clerk.get(heirs).int_at("items.0.share") == 3
    expect ann.client.get(heirs).status() == 403
    expect ann.client.get("/my/estates").int_at("items.0.heir_id") == ann.id
  })
}

test "an account can only be appointed as one of the estate's own heirs" {
  with_server(() => {
    (estate, bo) = (open_estate(), add_account("bo"))
    (ann, stranger) = (estate.add_heir("ann", 1), open_estate("otto").add_heir("cy", 1))
    expect estate.appoint(bo, `{"part":"heir"}`).status() == 400
    expect estate.appoint(bo, "\{\"part\":\"clerk\",\"heir_id\":{ann.id}}").status() == 400
    expect estate.appoint(bo, "\{\"part\":\"heir\",\"heir_id\":{stranger.id}}").status() == 409
  })
}

test "an estate has a quota of heirs" {
  with_server(() => {
    estate = open_estate()
    for n in 1..=101 {
      reply = estate.executor.post("{estate.path}/heirs", `{"name":"cousin","share":1}`)
      expect reply.status() == if n <= 100 { 201 } else { 409 }
    }
  })
}
