import keys
import server/scenarios
import ./helpers {
  admin, breaks_rule, is_refused, new_packet, new_sample, new_site, recount, retest, with_server,
}

with scenarios
with Keys, keys.KeyChecks = helpers.test_keys()

fn shows_viable(sample: Int) -> Bool {
  admin().get("/samples/{sample}").json_at("packets.0.is_viable") == "true"
}

test "a packet is viable while it has seeds, and its latest test gave 85%" {
  with_server(() => {
    sample = new_sample("W-1")
    packet = new_packet(sample, new_site("Lima"), 100, 85)
    expect shows_viable(sample)
    expect retest(packet, 84).status() == 204 and not shows_viable(sample)
    expect retest(packet, 94).status() == 204 and shows_viable(sample)
    expect recount(packet, 0).status() == 204 and not shows_viable(sample)
    expect recount(packet, -1).status() == 400
  })
}

test "an older or a future test doesn't replace the latest" {
  with_server(() => {
    sample = new_sample("W-1")
    packet = new_packet(sample, new_site("Lima"), 100, 10)
    expect is_refused(retest(packet, 99, "2026-12-31"), "older_test")
    expect retest(packet, 99, "2027-03-02").status() == 400
    expect not shows_viable(sample)
  })
}

test "a date that the database can't hold is refused" {
  with_server(() => {
    _ = (new_sample("W-1"), new_site("Lima"))
    _ = admin().post("/samples/1/packets", `{"site_id":1,"seeds":5,"origin":"CIP","conditions":[]}`)
    expect retest(1, 90, "0000-01-01").status() == 400
  })
}

test "a packet needs a known site and a list of conditions, but no test" {
  with_server(() => {
    (sample, _) = (new_sample("W-1"), new_site("Lima"))
    path = "/samples/{sample}/packets"
    expect admin().post(path, `{"site_id":1,"seeds":5,"origin":"CIP"}`).status() == 400
    expect admin().post(path, `{"site_id":2,"seeds":5,"origin":"CIP","conditions":[]}`).status()
      == 404
    expect admin().post(path, `{"site_id":1,"seeds":5,"origin":"CIP","conditions":[]}`).status()
      == 201
    expect not shows_viable(sample)
  })
}

test "a packet keeps its origin and conditions" {
  with_server(() => {
    (sample, _) = (new_sample("W-1"), new_sample("W-2"))
    _ = new_packet(sample, new_site("Lima"), 100, conditions: ["Research only"])
    expect breaks_rule("packet_keeps_its_terms_as_typed", "update packet set origin = 'Elsewhere'")
    expect breaks_rule(
      "packet_keeps_its_terms_as_typed",
      "update packet set conditions = array['Any use']",
    )
    expect breaks_rule("packet_keeps_its_terms_as_typed", "update packet set sample_id = 2")
    expect breaks_rule("packet_is_kept", "delete from packet")
    expect admin().get("/samples/{sample}").json_at("packets.0.conditions") == `["Research only"]`
  })
}

test "empty packets count toward a sample's 100" {
  with_server(() => {
    (sample, site) = (new_sample("W-1"), new_site("Lima"))
    for _ in 0..100 { _ = new_packet(sample, site, 0) }
    regrown = `{"site_id":1,"seeds":900,"origin":"CIP","conditions":[]}`
    expect is_refused(admin().post("/samples/{sample}/packets", regrown), "too_many")
  })
}
