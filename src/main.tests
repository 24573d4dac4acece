// Tests of the whole server: who may reach what, and that no request gets a 500.
import keys
import server/access_test { Customer }
import server/request_search
import server/scenarios
import ./helpers {
  added, admin, ask_for, confirm, new_account, new_packet, new_sample, new_site, new_trial,
  set_trait, recount, retest, rule_apart, ship, take_out_of, try_to_retire, with_server,
  withdraw_distinction,
}

with scenarios
with Keys, keys.KeyChecks = helpers.test_keys()

fn set_up_breeder(name: Str) -> Customer {
  (breeder, sample) = (new_account(name, "breeder"), new_sample(name))
  packet = new_packet(sample, new_site(name), 1000)
  _ = new_packet(sample, new_site("{name} backup"), 1000)
  requests = [1, 2, 3].map(seeds => added(ask_for(breeder, sample, seeds)))
  _ = breeder.get("/requests?after={breeder.get("/requests?limit=1").text_at("next")}")
  _ = admin().get("/suggestions?after=likely-1-2")
  fellows = ["again", "spare", "stray"].map(word => new_sample("{name} {word}"))
  _ = take_out_of(added(confirm([sample] + fellows)), fellows[2])
  _ = added(confirm([sample, fellows[2]]))  // so that it can be taken out again
  _ = withdraw_distinction(added(rule_apart([sample, new_sample("{name} other")])))
  _ = (retest(packet, 95), recount(packet, 900), ship(requests[0], packet))
  Customer {
    people: [breeder],
    staff: [admin()],
    staff_only: [
      "/accounts/*",
      "/suggestions",
      "/distinctions/*",
      "/packets/*",
      "/requests/:id/shipment",
      "/samples/:id/suggestions",
      "/groups/:id/retirement-plan",
    ],
    refused: [(breeder, "POST PUT PATCH DELETE /* except /requests /requests/:id/cancellation")],
  }
}

// This finds each route by itself, including any that are added later.
test "each route keeps breeders apart" {
  set_time_limit(5m)
  access_test.run(with_server, set_up_breeder, [
    :shared("/sites"),
    :shared("/samples/*"),
    :shared("/groups/*"),
    :shared_input("POST /requests", "sample_id"),
  ])
}

// Passes through a reason, a distinction, a shipment and a retirement, so that the search starts
// near each.
fn set_up_curator(name: Str) -> Customer {
  (a, b) = (new_sample(name), new_sample("{name} again"))
  sites = [new_site(name), new_site("{name} backup")]
  packet = new_packet(a, sites[0], 2)
  for site in sites { _ = new_packet(a, site, 300) }
  _ = (new_trial(b, name), retest(packet, 95))
  set_trait(a, "color", "red")
  set_trait(b, "color", "white")
  mistaken = ["other", "stray"].map(word => new_sample("{name} {word}"))
  _ = admin().delete("/groups/{added(confirm(mistaken))}")
  _ = take_out_of(added(confirm(mistaken)), mistaken[0])
  _ = added(confirm(mistaken))        // This group can still be dissolved.
  spare = new_sample("{name} spare")  // This one can still be retired.
  _ = added(confirm([a, b, spare], "Bleached."))
  _ = withdraw_distinction(added(rule_apart([a, mistaken[0]])))
  _ = added(rule_apart([b, mistaken[1]]))  // This one can still be withdrawn.
  _ = (ship(added(ask_for(admin(), b, 1)), packet), try_to_retire(b))
  Customer { people: [admin()] }
}

// Each search takes about 20 s, so this tries only a few of the library's 128.
type SearchSeed = request_search.Seed where it < 8

// A 500 would also mean that a route had tried to break one of the database's rules.
test "no request gets a 500" (seed: SearchSeed) {
  set_time_limit(5m)
  request_search.run(with_server, seed, set_up_curator, requests: 300)
}
